// Interprets the app's own lines: what each says about the keys that the app holds.
import ./alt_gr { Naming, Part, alt_key }
import ./characters { Character }
import ./episodes { AnswerKind }
import ./evidence { Evidence }
import ./gestures { At }
import ./keys { Key, Modifier }
import ./profile { Profile }
import ./recording { Chord }

// What one line says about one key.
pub data Sign {
  key: Key,
  is_named: Bool,  // as held
  naming: Naming,  // how the line names AltGr
  part: Part,      // and what that has to do with this key
}

// An `app holds` line.
pub type Listing { keys: [Key], naming: Naming }

pub fn Listing.new(keys: [Key], known: Evidence) -> Listing {
  from keys

  Listing { keys, naming: alt_gr.naming_of(keys.filter_map(key => key.as_modifier()), known) }
}

// It says nothing about a key if the app has been sent one event of two.
pub fn Listing.sign_of(self, key: Key, known: Evidence) -> Sign? {
  if known.mid_repeat == key { return none }
  if known.keyboard.is_halfway and is_hidden_halfway(key, known.habits) { return none }
  Sign { key, is_named: @keys.has(key), naming: @naming, part: @naming.part_in_list(key, known) }
}

fn is_hidden_halfway(key: Key, habits: Profile) -> Bool {
  if key == alt_key and habits.makes_up_ctrl_for_alt_gr() { return true }
  habits.phantom is some(phantom)
    and (key == phantom.key.family() or key == phantom.before.family())
}

// Whether the first `app holds` between a press and its text names the key. It's none if there's no
// such line before the key or the focus moves.
pub fn listed_between(key: Key, press: At, text_at: At, known: Evidence) -> Bool? {
  var is_halfway = false
  for at in press + 1..text_at {
    match known.events[at].action {
      :app_holds(keys) if not (is_halfway and is_hidden_halfway(key, known.habits)) =>
        return keys.has(key)
      :down(moved, _) | :up(moved) => {
        is_halfway = known.is_phantom(at)
        if moved.family() == key and not is_halfway { return none }
      }
      :blur | :focus => return none
      else => {}
    }
  }

  none
}

// A shortcut, or a text that was checked against the layout.
pub data Answer {
  kind: AnswerKind,
  at: At,
  held: [Modifier],  // It shows that the app held these, and none that are in neither list.
  unshown: [Modifier],
}

pub fn Answer.of_shortcut(chord: Chord, at: At) -> Answer {
  Answer { kind: :shortcut, at, held: chord.modifiers, unshown: [] }
}

pub fn Answer.of_text(character: Character) -> Answer {
  kind: AnswerKind = if character.verdict == :wrong { :mistyped } else { :other_text }
  Answer { kind, at: character.typing.at, held: character.held, unshown: character.unshown }
}

pub fn Answer.sign_of(self, modifier: Modifier, known: Evidence) -> Sign? {
  if @unshown.has(modifier) { return none }
  naming = alt_gr.naming_of(@held, known)
  part = naming.part_in_answer(modifier, @unshown, known)
  Sign { key: :modifier(modifier, :either), is_named: @held.has(modifier), naming, part }
}
