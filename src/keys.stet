// Keys, by the names that are the same on every system.
import json { Json }

pub table Modifier | label: Str {
  ctrl             | "Ctrl"
  alt              | "Alt"
  alt_gr           | "AltGr"
  shift            | "Shift"
  meta             | "Meta"
}

pub Modifier is Json { casing = :pascal }

// `either` is for a system or an app that doesn't say which of a modifier's two keys it means.
pub table Side | prefix: Str {
  left         | "Left"
  right        | "Right"
  either       | ""
}

pub type Key = modifier(Modifier, Side) | ordinary(Text)

// Any name that isn't a modifier's is an ordinary key's. It can't hold the + that joins a chord.
pub fn Key.named(name: Str) -> Key? {
  for modifier in Modifier.all {
    for side in Side.all {
      if name.strip_prefix(side.prefix) == modifier.label { return :modifier(modifier, side) }
    }
  }

  is_plain_word = name.chars.all(c => c != '+' and not c.is_space() and not c.is_unsafe_to_print())
  if name.is_empty() or name == "none" or not is_plain_word { return none }
  :ordinary(name)
}

pub Key is Shown {
  fn text(self) -> Text {
    match self {
      :modifier(modifier, side) => "{side.prefix}{modifier.label}"
      :ordinary(name) => name
    }
  }
}

pub Key is FromText {
  misfit = "must be a key's name: one word, with no +"
  fn read(text: Str) -> Key? { Key.named(text) }
}

// The key without its side. Left and right Ctrl do the same job, so they're judged together.
pub fn Key.family(self) -> Key {
  if self is :modifier(modifier, _) { :modifier(modifier, :either) } else { self }
}

// The family of each modifier.
pub const modifier_keys: List<Key> = Modifier.all.map(modifier => Key.modifier(modifier, :either))

pub fn Key.as_modifier(self) -> Modifier? {
  if self is :modifier(modifier, _) { modifier } else { none }
}

test Key.named {
  "LeftCtrl" => :modifier(:ctrl, :left)
  "AltGr"    => :modifier(:alt_gr, :either)
  "Left"     => :ordinary("Left")
  "Ctrl+S"   => none
  "Page Up"  => none
  "none"     => none
  ""         => none
}

test "a modifier's name reads back" {
  key = Key.modifier(each(Modifier.all), each(Side.all))
  expect Key.named("{key}") == key
}
