// What each key types on a tester's layout.
import json
import ./keys { Key, Modifier }

// The name of one of a key's entries, such as CapsLock+Shift.
pub data Combination { modifiers: List<Modifier>, has_caps_lock: Bool = false }

pub type Entries = Map<Combination, Text>  // of one key
pub type Layout = Map<Text, Entries>       // by the key's name

pub const caps_lock_name = "CapsLock"

pub Combination is Shown {
  fn text(self) -> Text {
    var names = @modifiers.map(modifier => Text(modifier.label))
    if @has_caps_lock { names.push(caps_lock_name) }
    if names.is_empty() { "none" } else { names.join("+") }
  }
}

pub Combination is FromText {
  misfit = "must be none, or typing modifiers and CapsLock joined by +"

  fn read(text: Str) -> Combination? {
    names: List<Str> = if text == "none" { [] } else { text.split('+').list() }

    // In a fixed order, so that a combination that's given twice is a repeated name in any
    // spelling.
    modifiers = Modifier.all.filter(modifier => names.has(modifier.label))
    has_caps_lock = names.has(caps_lock_name)
    if names.size != modifiers.size + if has_caps_lock { 1 } else { 0 } { return none }
    Combination { modifiers, has_caps_lock }
  }
}

pub fn ignores(entries: Entries, modifier: Modifier) -> Bool {
  entries.all((combination, _) => not combination.modifiers.has(modifier))
}

pub type CapsLock = on | off | unknown

// With Caps Lock on, an entry still serves unless another adds CapsLock to it.
pub fn may_serve(entries: Entries, combination: Combination, caps_lock: CapsLock) -> Bool {
  match caps_lock {
    :on => combination.has_caps_lock
      or not entries.has(Combination { ..combination, has_caps_lock: true })
    :off => not combination.has_caps_lock
    :unknown => true
  }
}

pub data BadKey { layout: Text, key: Text, problem: Problem }

pub type Problem = not_ordinary | not_for_typing(Modifier) | missing(Combination)

pub fn BadKey.message(self) -> Text {
  reason = match @problem {
    :not_ordinary => "isn't an ordinary key in \"keys\""
    :not_for_typing(modifier) => "names {modifier.label}, which isn't in \"typing_modifiers\""
    :missing(combination) => "has no entry for \"{combination}\""
  }

  "{json.quote("layouts.{@layout}.{@key}")}: {reason}"
}

pub fn check(name: Str, layout: Layout, known: Set<Key>, typing_modifiers: [Modifier]) {
  for key, entries in layout {
    if not known.has(:ordinary(key)) { fail BadKey { layout: name, key, problem: :not_ordinary } }
    if problem_of(entries, typing_modifiers) is some(problem) {
      fail BadKey { layout: name, key, problem }
    }
  }
}

fn problem_of(entries: Entries, typing_modifiers: [Modifier]) -> Problem? {
  var needed: List<Combination> = [Combination { modifiers: [] }]
  for modifier in Modifier.all {
    if ignores(entries, modifier) { continue }
    if not typing_modifiers.has(modifier) { return :not_for_typing(modifier) }
    needed += needed.map(it => Combination { modifiers: it.modifiers + [modifier] })
  }

  :missing(try needed.first_where(combination => not entries.has(combination)))
}
