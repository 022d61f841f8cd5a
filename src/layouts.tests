fn named(name: Str) -> Combination? { Combination.read(name) }

test named {
  "none"              => Combination { modifiers: [], has_caps_lock: false }
  "CapsLock"          => Combination { modifiers: [], has_caps_lock: true }
  "Shift+AltGr"       => Combination { modifiers: [:alt_gr, :shift], has_caps_lock: false }
  "CapsLock+Shift"    => Combination { modifiers: [:shift], has_caps_lock: true }
  ""                  => none
  "shift"             => none
  "LeftShift"         => none
  "Shift+"            => none
  "Shift+Shift"       => none
  "CapsLock+CapsLock" => none
  "none+CapsLock"     => none
}

const names = ["none", "Shift", "AltGr", "Shift+AltGr", "CapsLock", "CapsLock+Shift", "Alt"]

test "a key needs each combination of the modifiers that it names, and only typing ones" {
  given = names.filter(_ => each(false, true))
  entries = Map.of(given, name => (named(name) else panic("a name"), Text("")))
  has_shift = given.any(name => name.contains("Shift"))
  has_alt_gr = given.any(name => name.contains("AltGr"))
  is_complete = given.has("none")
    and (given.has("Shift") or not has_shift)
    and (given.has("AltGr") or not has_alt_gr)
    and (given.has("Shift+AltGr") or not (has_shift and has_alt_gr))

  expect (problem_of(entries, [:shift, :alt_gr]) is none) == (is_complete and not given.has("Alt"))
}
