// A system's habits: how its raw events differ from what the fingers did.
import json { Json }
import ./keys { Key, Modifier }
import ./layouts { Layout }

pub type Milliseconds = Int where it >= 0

// How a system reports the automatic repeats of a held key.
pub type Repeats =
  | flagged                  // as presses that are marked `repeat`
  | unflagged(Milliseconds)  // as plain presses, which are at most this far apart
  | paired(Milliseconds)     // as a release, and then a press at most this much later

// Whether an event's list of held modifiers was taken before or after the event's own key moved.
pub type HeldTiming = before | after

// A press of `key` that the system makes up and sends ahead of `before`, and likewise its release.
pub data Phantom { key: Key, before: Key, within_ms: Milliseconds }
  where key.family() != before.family(), "a key can't be its own phantom"

pub data Profile {
  repeats: Repeats,
  held_is_from: HeldTiming = :after,
  // A second press this soon after the first, with no release between, is a copy of it.
  echo_within_ms: Milliseconds? = none,
  phantom: Phantom? = none,
  // With both of these modifiers' keys down, only the last release is reported.
  one_release_for: List<Modifier> = [],
  // While one of these is held, the releases of ordinary keys may go unreported.
  releases_hidden_by: List<Modifier> = [],
  // These choose which character a key types. Any other modifier makes a shortcut.
  typing_modifiers: List<Modifier> = [],
  // The key that starts a composition may arrive this long before the start.
  compose_lead_ms: Milliseconds? = none,
  // The key that ends a composition may arrive this long after the end.
  compose_tail_ms: Milliseconds? = none,
  // These end a composition and then go on to type their own character.
  compose_forwards: List<Key> = [],
  // A press of one of these stands for some other key's, whose release comes under its own code.
  stand_ins: List<Key> = [],
  // The key for each of the system's raw codes.
  keys: Map<Text, Key>,
  layouts: Map<Text, Layout> = Map(),
}

Profile is Json

pub data UnknownKey { field: Text, key: Key }

pub fn UnknownKey.message(self) -> Text {
  "{json.quote(@field)} names {json.quote("{@key}")}, which isn't in \"keys\""
}

pub fn parse(source: [u8]) -> Profile {
  // No habit waits for a key that no event can have.
  claim if succeeds {
    every key: Key {
      if result.has_habit_for(key) { result.keys.values().has(key) }
    }
  }

  habits = json.decode_strict<Profile>(source)
  known = Set.of(habits.keys.values())
  if habits.phantom is some(phantom) { check_keys("phantom", [phantom.key, phantom.before], known) }
  check_keys("compose_forwards", habits.compose_forwards, known)
  check_keys("stand_ins", habits.stand_ins, known)
  for name, layout in habits.layouts { layouts.check(name, layout, known, habits.typing_modifiers) }
  habits
}

fn check_keys(field: Str, named: [Key], known: Set<Key>) {
  if named.first_where(key => not known.has(key)) is some(key) { fail UnknownKey { field, key } }
}

spec fn Profile.has_habit_for(self, key: Key) -> Bool {
  (@phantom is some(phantom) and (phantom.key == key or phantom.before == key))
    or @compose_forwards.has(key)
    or @stand_ins.has(key)
    or (key is :ordinary(name) and any _, layout in @layouts { layout.has(name) })
}

pub fn Profile.has_key(self, key: Key) -> Bool { @keys.any((_, it) => it == key) }

// On such a system, AltGr also goes by the name of Ctrl+Alt.
pub fn Profile.makes_up_ctrl_for_alt_gr(self) -> Bool {
  @phantom is some(phantom)
    and phantom.key is :modifier(:ctrl, _)
    and phantom.before is :modifier(:alt_gr, _)
}
