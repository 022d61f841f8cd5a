import ./samples { macos, windows, x11 }

test "the sample profiles give each system's codes and habits" {
  expect parse(windows).keys.get("0x53") == Key.ordinary("S")
  expect parse(macos).keys.get("55") == Key.modifier(:meta, :left)
  expect parse(x11).keys.get("37") == Key.modifier(:ctrl, :left)
  expect parse(windows).repeats == :unflagged(1000)
  expect parse(macos).repeats == :flagged
  expect parse(x11).repeats == :paired(1)
}

test "a profile needs only its repeats and its keys" {
  expect parse(`{"repeats": "flagged", "keys": {}}`) == Profile { repeats: :flagged, keys: Map() }
}

test "a misspelled or senseless habit is refused" {
  habit = each(
    `"echo_ms": 3`,
    `"echo_within_ms": -1`,
    `"typing_modifiers": ["Shfit"]`,
    `"one_release_for": ["LeftShift"]`,
    `"compose_forwards": ["A+B"]`,
    `"phantom": {"key": "LeftAlt", "before": "RightAlt", "within_ms": 1}`,
  )
  expect parse(`{"repeats": "flagged", "keys": {}, ` + habit + "}") fails json.Error { .. }
}

test "a habit may name just the keys that have a code, on the side that it has" {
  habit = each(
    `"phantom": {"key": "NAME", "before": "AltGr", "within_ms": 1}`,
    `"phantom": {"key": "AltGr", "before": "NAME", "within_ms": 1}`,
    `"compose_forwards": ["Space", "NAME"]`,
    `"stand_ins": ["NAME", "Space"]`,
  )
  name = each("LeftCtrl", "Space", "LeftControl", "RightCtrl", "Ctrl", "space", "1")
  keys = `"keys": {"1": "LeftCtrl", "2": "AltGr", "3": "Space"}`
  source = "\{\"repeats\": \"flagged\", {keys}, {habit.replace("NAME", name)}}"
  if name is "LeftCtrl" | "Space" {
    expect parse(source).keys.size == 3
  } else {
    field = habit.split('"').list()[1]
    key = Key.named(name) else panic("a key's name")
    _ = parse(source) catch UnknownKey(e) {
      expect e == UnknownKey { field, key }
      return
    }

    panic("it was accepted")
  }
}

fn us_entry(source: [u8], key: Str, name: Str) -> Text? {
  combination = layouts.Combination.read(name) else panic("an entry's name")
  habits = parse(source)
  Text(try (try (try habits.layouts.get("us")).get(key)).get(combination))
}

test "each sample has a US layout, with every printable ASCII character" {
  source = each(windows, macos, x11)
  habits = parse(source)
  us = habits.layouts.get("us") else panic("the layout")
  for code in 0x20..=0x7e {
    expect us.any((_, entries) => entries.values().has("{Char(u8(code))}"))
  }

  for code in 0x41..=0x5a {
    letter = "{Char(u8(code))}"
    expect us_entry(source, letter, "none") == letter.lower_ascii()
    expect us_entry(source, letter, "Shift") == letter
    expect us_entry(source, letter, "CapsLock") == letter
  }
}

test "on macOS, Alt has its own characters, and Shift doesn't undo Caps Lock" {
  expect us_entry(macos, "A", "Alt") == "å"
  expect us_entry(macos, "2", "Alt+Shift") == "€"
  expect us_entry(macos, "E", "Alt") == ""
  expect us_entry(macos, "A", "CapsLock+Shift") is none
  expect us_entry(each(windows, x11), "A", "CapsLock+Shift") == "a"
}
