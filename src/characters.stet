// Checks the text that the app typed against the tester's layout.
import unicode
import ./gestures { Gestures, Stroke, StrokeIndex }
import ./history
import ./keys { Modifier }
import ./layouts { CapsLock, Combination, Entries }
import ./profile { Profile }
import ./recording { Event }
import ./typings { Typing }

part proofs/characters

pub type Verdict =
  | correct  // The layout gives it, whatever the unknown modifiers and Caps Lock were.
  | unverified
  | wrong  // It shows a modifier held that was up, or not held that was down.

// A text that was checked.
pub data Character {
  typing: Typing,
  verdict: Verdict,
  held: List<Modifier>,  // It shows that the app held these, and none that are in neither list.
  unshown: List<Modifier>,
}

pub type Characters = Map<StrokeIndex, Character>  // by the stroke that each answers

pub fn has_layout(events: [Event]) -> Bool { events.any(event => event.action is :layout(_)) }

pub fn check_all(events: [Event], rebuilt: Gestures, habits: Profile) -> Characters {
  proved require rebuilt.agrees_with(events, habits)
  claim every index, character in result {
    index < rebuilt.strokes.size
      and rebuilt.strokes[index].composition is none
      and is_wrong_just_if_shown(character, rebuilt.strokes[index])
      and follows_layout(character, rebuilt.strokes[index], events, habits)
  }

  var checked = Map<StrokeIndex, Character>(), setting = Setting {}
  if not has_layout(events) { return checked }
  texts = typings.first_own_texts(rebuilt.typings)
  for at, event in events {
    invariant setting.is_read_from(events, at)

    setting.observe(event)
    :stroke(index) = rebuilt.roles[at] else continue
    typing = texts.get(index) else continue
    name = setting.layout else continue
    layout = habits.layouts.get(name) else panic("an unknown layout is refused as it's read")
    stroke = rebuilt.strokes[index]
    :ordinary(key) = stroke.key else continue
    entries = layout.get(key) else continue
    if is_for_typing(stroke, events, habits) {
      checked[index] = check(typing, stroke, entries, setting.caps_lock)
    }
  }

  checked
}

// What chooses a key's character, besides the modifiers.
type Setting { layout: Text? = none, caps_lock: CapsLock = :unknown }

fn Setting.observe(edit self, event: Event) {
  match event.action {
    :layout(name) => @layout = name
    :caps_lock(is_on) => @caps_lock = if is_on { :on } else { :off }
    :down(:ordinary(name), _) | :up(:ordinary(name)) => if name == layouts.caps_lock_name {
      @caps_lock = :unknown
    }
    // It may be tapped unseen at any time until the focus returns.
    :blur | :focus => @caps_lock = :unknown
    else => {}
  }
}

// Otherwise its text needn't come from the layout, as when Ctrl+V pastes.
fn is_for_typing(stroke: Stroke, events: [Event], habits: Profile) -> Bool {
  not habits.stand_ins.has(stroke.key)
    and stroke.composition is none
    and stroke.replies.all(at => events[at].action is not :app_shortcut(_))
    and stroke.down.all(modifier => habits.typing_modifiers.has(modifier))
}

fn check(typing: Typing, stroke: Stroke, entries: Entries, caps_lock: CapsLock) -> Character {
  claim result.typing == typing and is_wrong_just_if_shown(result, stroke)
  claim follows_entries(result, stroke, entries, caps_lock)

  readings = readings_of(typing.text, entries, caps_lock)
  unshown =
    Modifier.all.filter(it => layouts.ignores(entries, it) or shown_by(readings, it) is none)
  held = Modifier.all.filter(it => shown_by(readings, it) == true)
  is_wrong = Modifier.all.any(it => not unshown.has(it) and not agrees(stroke, it, held.has(it)))
  may_differ =
    entries.any((it, _) => not readings.has(it) and is_possible(it, entries, stroke, caps_lock))
  verdict: Verdict = if is_wrong { :wrong } else if may_differ { :unverified } else { :correct }
  Character { typing, verdict, held, unshown }
}

// The entries that give the text, and that Caps Lock's state allows.
fn readings_of(text: Str, entries: Entries, caps_lock: CapsLock) -> List<Combination> {
  claim every combination, given in entries {
    result.has(combination)
      == (is_allowed(combination, entries, caps_lock) and is_same_text(given, text))
  }

  typed = unicode.nfc(text)
  var readings = List<Combination>()
  for combination, given in entries {
    if layouts.may_serve(entries, combination, caps_lock) and unicode.nfc(given) == typed {
      readings.push(combination)
    }
  }

  readings
}

// Whether the keys that were really down may have chosen this entry.
fn is_possible(
  combination: Combination,
  entries: Entries,
  stroke: Stroke,
  caps_lock: CapsLock,
) -> Bool {
  claim result == may_be_chosen(combination, entries, stroke, caps_lock)

  layouts.may_serve(entries, combination, caps_lock)
    and Modifier.all.all(
      it => agrees(stroke, it, combination.modifiers.has(it)) or layouts.ignores(entries, it)
    )
}

// Whether the app held the modifier, or none if there's no reading or they disagree.
fn shown_by(readings: [Combination], modifier: Modifier) -> Bool? {
  is_held = (try readings.first()).modifiers.has(modifier)
  if readings.all(reading => reading.modifiers.has(modifier) == is_held) { is_held } else { none }
}

// Whether the modifier may really have been held, or not held, at the stroke.
fn agrees(stroke: Stroke, modifier: Modifier, is_held: Bool) -> Bool {
  if stroke.down.has(modifier) { is_held } else { not is_held or stroke.unknown.has(modifier) }
}
