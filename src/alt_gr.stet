// Where the profile makes up a Ctrl for AltGr, an app may call AltGr Ctrl+Alt. These are the rules
// for reading its lines then. Those for a recorder's `held=` are in keyboard.stet.
import ./episodes { Cause, Episode }
import ./evidence { Evidence }
import ./gestures { At }
import ./keys { Key, Modifier }

pub const alt_key = Key.modifier(:alt, :either)
const ctrl_key = Key.modifier(:ctrl, :either)
const alt_gr_key = Key.modifier(:alt_gr, :either)

pub type Naming =
  | plain
  | renamed  // The line says Ctrl+Alt for AltGr, which is down.
  | unclear  // It may be doing so, since AltGr is unknown.

// `shown` are the modifiers that one of the app's lines shows held.
pub fn naming_of(shown: [Modifier], known: Evidence) -> Naming {
  says_ctrl_alt = shown.has(:ctrl) and shown.has(:alt) and not shown.has(:alt_gr)
  if not says_ctrl_alt or not known.habits.makes_up_ctrl_for_alt_gr() { return :plain }
  match known.keyboard.state(alt_gr_key) {
    :up => :plain
    :down => :renamed
    :unknown => :unclear
  }
}

// The part that a key has in a line's naming of AltGr.
pub type Part =
  | literal  // The line is taken at its word about the key.
  | excused  // The line would read the same whether or not the app held it.
  | blamed   // The line is taken at its word, and the renaming is reported under this key.

// Renaming AltGr in `app holds` is no finding. While AltGr is unknown, its other name is no grounds
// for calling a key stuck.
pub fn Naming.part_in_list(self, key: Key, known: Evidence) -> Part {
  if self == :plain or key is not :modifier(:ctrl | :alt | :alt_gr, _) { return :literal }
  if self == :renamed or known.keyboard.state(key) == :up { :excused } else { :literal }
}

// A shortcut or a text that renames AltGr is still wrong, so one key is blamed for it. That's Ctrl,
// unless the tester may really be holding it.
pub fn Naming.part_in_answer(
  self,
  modifier: Modifier,
  unshown: [Modifier],
  known: Evidence,
) -> Part {
  if self != :renamed or modifier is :shift | :meta { return :literal }
  blamed: Modifier = if known.keyboard.state(ctrl_key) == :up { :ctrl } else { :alt_gr }
  if unshown.has(blamed) { :literal } else if modifier == blamed { :blamed } else { :excused }
}

// Whether there are other grounds to say that the app holds an excused key. `cause` is that of the
// key's episode, if it has one.
pub fn is_borne_out(key: Key, is_believed: Bool, cause: Cause?, known: Evidence) -> Bool {
  // Renaming it again doesn't put right a shortcut that did the same.
  if key == alt_gr_key { return cause != Cause.alt_gr_renamed }
  state = known.keyboard.state(key)
  has_grounds = state == :down or is_believed
  if key == alt_key { return has_grounds }
  state != :unknown and (has_grounds or known.sent.last_unreleased_press(key) is not none)
}

// The cause of the episode that's blamed for the answer to this press. A real Ctrl that was stuck
// already keeps its own.
pub fn cause_of(blamed: Episode, press: At) -> Cause {
  has_own = blamed.key == ctrl_key and blamed.start < press and blamed.cause != :phantom_press
  if has_own { blamed.cause } else { :alt_gr_renamed }
}

// A belief in Alt that began while AltGr was unknown, and so may be one in AltGr.
pub type DoubtedAlt { since: At? = none }

pub fn DoubtedAlt.new() -> DoubtedAlt { DoubtedAlt {} }

// A line that speaks of Alt is about to be learned from.
pub fn DoubtedAlt.note(edit self, naming: Naming, is_believed: Bool, at: At) {
  match naming {
    :plain => @since = none
    :unclear => if not is_believed { @since = at }
    :renamed => {}
  }
}

// Returns true if the belief ends here. It isn't left stuck once the app is sent AltGr's release.
pub fn DoubtedAlt.settle(edit self, known: Evidence) -> Bool {
  since = @since else return false
  release = known.sent.last_release(alt_gr_key) else return false
  if release < since or known.keyboard.state(alt_key) != :up { return false }
  @since = none
  true
}
