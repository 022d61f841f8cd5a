// Reads a tester's recording. README.md describes the format.
import json
import ./keys { Key, Modifier }
import ./profile { Milliseconds, Profile }

// A shortcut, such as Ctrl+S. One that's made only of modifiers has no `key`.
pub data Chord { modifiers: List<Modifier>, key: Text? }

// Whether a press of this key could fire it. Modifiers alone may be pressed in any order.
pub fn Chord.is_for(self, pressed: Key) -> Bool {
  match pressed {
    :ordinary(name) => @key == name
    :modifier(modifier, _) => @key is none and @modifiers.has(modifier)
  }
}

pub Chord is Shown {
  fn text(self) -> Text {
    var names = @modifiers.map(modifier => Text(modifier.label))
    if @key is some(name) { names.push(name) }
    names.join("+")
  }
}

pub type Action =
  | down(key: Key, is_marked_repeat: Bool)
  | up(Key)
  | blur
  | focus
  | layout(Text)
  | caps_lock(is_on: Bool)
  | start  // This and the next three are a composition's.
  | update(Text)
  | commit(Text)
  | cancel
  | app_text(Text)
  | app_shortcut(Chord)
  | app_holds(List<Key>)

pub data Event {
  line: Size,
  time: Milliseconds,
  action: Action,
  held: List<Modifier>? = none,  // all the modifiers that the system said were down, if it said
}

// The key that went down or up.
pub fn Event.key(self) -> Key? {
  match @action {
    :down(key, _) | :up(key) => key
    else => none
  }
}

pub data BadLine { line: Size, problem: Problem }

pub type Problem =
  | no_system
  | bad_time
  | time_goes_back
  | bad_event
  | bad_text
  | unknown_code(Text)
  | unknown_key(Text)
  | unknown_layout(Text)
  | not_a_modifier(Text)

pub fn Problem.message(self) -> Text {
  match self {
    :no_system => "a recording begins with `system NAME`"
    :bad_time => "an event begins with its time, in whole milliseconds"
    :time_goes_back => "this event is earlier than the one above it"
    :bad_event =>
      "expected down, up, blur, focus, layout, capslock, compose or app, and what goes with it"
    :bad_text => "expected text in double quotes, with JSON's escapes"
    :unknown_code(code) => "the profile has no key with the code {json.quote(code)}"
    :unknown_key(name) => "the profile has no key named {json.quote(name)}"
    :unknown_layout(name) => "the profile has no layout named {json.quote(name)}"
    :not_a_modifier(name) => "{json.quote(name)} isn't Ctrl, Alt, AltGr, Shift or Meta"
  }
}

// The name of the system that made the recording, which says what profile to read it with.
pub fn system_of(lines: [Str]) -> Text {
  at = lines.find_where(has_content) else fail BadLine { line: 1, problem: :no_system }
  ["system", name] = lines[at].words().list()
    else fail BadLine { line: at + 1, problem: :no_system }

  name
}

// The events below the `system` line.
pub fn events_of(lines: [Str], habits: Profile) -> List<Event> {
  var events = List<Event>()
  header = lines.find_where(has_content) else fail BadLine { line: 1, problem: :no_system }
  known_keys = Set.of(habits.keys.values())
  for at in header + 1..lines.size {
    if not has_content(lines[at]) { continue }
    line = at + 1
    event = parse_event(line, lines[at], habits, known_keys) catch problem {
      fail BadLine { line, problem }
    }

    if events.last() is some(last) and event.time < last.time {
      fail BadLine { line, problem: :time_goes_back }
    }

    events.push(event)
  }

  events
}

fn has_content(line: Str) -> Bool { not line.is_blank() and not line.trim().starts_with("#") }

fn parse_event(line: Size, source: Str, habits: Profile, known_keys: Set<Key>) -> Event {
  var words = source.words().list()
  time = words.first()?.parse_digits(10) else fail Problem.bad_time
  var held: List<Modifier>? = none
  if words is [_, "down" | "up" | "focus", .., last] and last.strip_prefix("held=") is some(names) {
    held = parse_names(names).map(parse_modifier)
    words.truncate(words.size - 1)
  }

  action: Action = match words[1..] {
    ["down", code] => :down(key_with_code(code, habits), false)
    ["down", code, "repeat"] => :down(key_with_code(code, habits), true)
    ["up", code] => :up(key_with_code(code, habits))
    ["blur"] => :blur
    ["focus"] => :focus
    ["layout", _, ..] => :layout(parse_layout(after_words(source, 2), habits))
    ["capslock", "on"] => :caps_lock(true)
    ["capslock", "off"] => :caps_lock(false)
    ["compose", "start"] => :start
    ["compose", "update", ..] => :update(parse_text(after_words(source, 3)))
    ["compose", "commit", ..] => :commit(parse_text(after_words(source, 3)))
    ["compose", "cancel"] => :cancel
    ["app", "text", ..] => :app_text(parse_text(after_words(source, 3)))
    ["app", "shortcut", chord] => :app_shortcut(parse_chord(chord, known_keys))
    ["app", "holds", names] => :app_holds(parse_names(names).map(it => parse_key(it, known_keys)))
    else => fail Problem.bad_event
  }

  Event { line, time, action, held }
}

fn after_words(source: Str, count: Int) -> Str {
  var rest = source.trim()
  for _ in 0..count { rest = rest[rest.find_in(spaces) else rest.size..].trim() }
  rest
}

const spaces = ascii_set(" \t\r\u{c}")

fn parse_text(quoted: Str) -> Text { json.try_decode<Text>(quoted) else fail Problem.bad_text }

fn key_with_code(code: Str, habits: Profile) -> Key {
  habits.keys.get(code) else fail Problem.unknown_code(code)
}

fn parse_layout(name: Str, habits: Profile) -> Text {
  if not habits.layouts.has(name) { fail Problem.unknown_layout(name) }
  name
}

fn parse_names(names: Str) -> List<Str> {
  if names == "none" { [] } else { names.split('+').list() }
}

fn parse_modifier(name: Str) -> Modifier {
  some(:modifier(modifier, _)) = Key.named(name) else fail Problem.not_a_modifier(name)
  modifier
}

// A name that no code maps to could never match a press, and the app would get the blame.
fn parse_key(name: Str, known_keys: Set<Key>) -> Key {
  key = Key.named(name) else fail Problem.unknown_key(name)
  if key is :ordinary(_) and not known_keys.has(key) { fail Problem.unknown_key(name) }
  key.family()
}

fn parse_chord(chord: Str, known_keys: Set<Key>) -> Chord {
  names = chord.split('+').list()
  last = parse_key(names[names.size - 1], known_keys)
  key: Text? = if last is :ordinary(name) { name } else { none }
  modifier_count = if key is none { names.size } else { names.size - 1 }
  named = names[..modifier_count].map(parse_modifier)

  // In a fixed order, so that Shift+Ctrl+S equals Ctrl+Shift+S.
  Chord { modifiers: Modifier.all.filter(modifier => named.has(modifier)), key }
}
