// What tests build their inputs from: profiles, recordings in one line, and random choices.
import random
import ./keys { Key }
import ./profile { Phantom, Profile }
import ./recording { Event }

// The samples that come with the program.
pub const windows: [u8] = embed "../profiles/windows.json"
pub const macos: [u8] = embed "../profiles/macos.json"
pub const x11: [u8] = embed "../profiles/x11.json"

const names = "A C E Q S V Enter Space Quote LeftCtrl RightCtrl LeftAlt RightAlt AltGr LeftShift "
  + "RightShift LeftMeta Ctrl Alt Process CapsLock"

// A system with no odd habits, whose codes are the keys' names.
pub fn plain() -> Profile {
  keys = Map.of(names.words().list(), name => (Text(name), Key.named(name) else panic("a name")))
  Profile { repeats: :flagged, typing_modifiers: [:shift, :alt_gr], keys }
}

pub fn with_phantom() -> Profile {
  phantom = Phantom {
    key: :modifier(:ctrl, :left),
    before: :modifier(:alt_gr, :either),
    within_ms: 1,
  }

  Profile { ..plain(), phantom }
}

pub fn with_stand_in() -> Profile { Profile { ..plain(), stand_ins: [:ordinary("Process")] } }

// It's read as a profile's file is, so that its layouts are ones that would be accepted.
pub fn with_layouts(layouts: Str, typing_modifiers: Str = `["Shift", "AltGr"]`) -> Profile {
  keys = names.words().map(name => "\"{name}\": \"{name}\"").join(", ")
  profile.parse(
    "\{\"repeats\": \"flagged\", \"keys\": \{{keys}}, \"layouts\": {layouts}, "
      + "\"typing_modifiers\": {typing_modifiers}}"
  )
}

// Q has AltGr's characters, S gives the same with Shift as with AltGr, and Space ignores both.
pub fn with_us_layout() -> Profile {
  with_layouts(
    `{"us": {"A": {"none": "a", "Shift": "A", "CapsLock": "A", "CapsLock+Shift": "a"}, `
      + `"Q": {"none": "q", "Shift": "Q", "CapsLock": "Q", "AltGr": "@", "AltGr+Shift": ""}, `
      + `"S": {"none": "s", "Shift": "ß", "AltGr": "ß", "AltGr+Shift": "§"}, `
      + `"Quote": {"none": "'", "Shift": "e\u0301"}, "Space": {"none": " "}, `
      + `"Process": {"none": "p"}}, "other": {"A": {"none": "q"}}}`
  )
}

// The script has a semicolon between events. The first is on line 1.
pub fn events(script: Str, habits: Profile = plain()) -> List<Event> {
  parsed = recording.events_of("system test;{script}".split(';').list(), habits)
  parsed.map(event => Event { ..event, line: event.line - 1 })
}

pub fn one_of<T: Copy>(choices: [T], edit rng: random.Rng) -> T { choices[rng.below(choices.size)] }
