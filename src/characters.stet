// Checks the text that the app typed against the tester's layout.
import unicode
import ./gestures { Gestures, Stroke, Typing }
import ./keys { Modifier }
import ./layouts { CapsLock, Combination, Entries }
import ./profile { Profile }
import ./recording { Event }

pub type Verdict =
  | correct  // The layout gives it, whatever the unknown modifiers and Caps Lock were.
  | unverified
  | wrong  // It shows a modifier held that was up, or not held that was down.

// A text that was checked.
pub data Character {
  typing: Typing,
  verdict: Verdict,
  held: List<Modifier>,  // It shows that the app held these, and none that are in neither list.
  unshown: List<Modifier>,
}

pub type Characters = Map<Size, Character>  // by the stroke that each answers

pub fn has_layout(events: [Event]) -> Bool { events.any(event => event.action is :layout(_)) }

pub fn check_all(events: [Event], rebuilt: Gestures, habits: Profile) -> Characters {
  var checked = Map<Size, Character>(), setting = Setting {}
  if not has_layout(events) { return checked }
  texts = first_texts(rebuilt.typings)
  for at, event in events {
    setting.observe(event)
    :stroke(index) = rebuilt.roles[at] else continue
    typing = texts.get(index) else continue
    name = setting.layout else continue
    layout = habits.layouts.get(name) else panic("an unknown layout is refused as it's read")
    stroke = rebuilt.strokes[index]
    :ordinary(key) = stroke.key else continue
    entries = layout.get(key) else continue
    if is_for_typing(stroke, events, habits) {
      checked[index] = check(typing, stroke, entries, setting.caps_lock)
    }
  }

  checked
}

// What chooses a key's character, besides the modifiers.
type Setting { layout: Text? = none, caps_lock: CapsLock = :unknown, is_focused: Bool = true }

fn Setting.observe(edit self, event: Event) {
  match event.action {
    :layout(name) => @layout = name
    :caps_lock(is_on) => @caps_lock = if is_on { :on } else { :off }
    :down(:ordinary(name), _) | :up(:ordinary(name)) => if name == layouts.caps_lock_name {
      @caps_lock = :unknown
    }
    :blur | :focus => {
      // Gaining the focus twice means that a loss went unrecorded.
      if event.action is :blur or @is_focused { @caps_lock = :unknown }
      @is_focused = event.action is :focus
    }
    else => {}
  }
}

// By the stroke that each answers.
fn first_texts(typings: [Typing]) -> Map<Size, Typing> {
  var first = Map<Size, Typing>()
  for typing in typings {
    :stroke(index) = typing.source else continue
    if not typing.text.is_empty() and not first.has(index) { first[index] = typing }
  }

  first
}

// Otherwise its text needn't come from the layout, as when Ctrl+V pastes.
fn is_for_typing(stroke: Stroke, events: [Event], habits: Profile) -> Bool {
  not habits.stand_ins.has(stroke.key)
    and stroke.composition is none
    and stroke.replies.all(at => events[at].action is not :app_shortcut(_))
    and stroke.down.all(modifier => habits.typing_modifiers.has(modifier))
}

fn check(typing: Typing, stroke: Stroke, entries: Entries, caps_lock: CapsLock) -> Character {
  typed = unicode.nfc(typing.text)
  chosen_by = Modifier.all.filter(modifier => not layouts.ignores(entries, modifier))
  var readings = List<Combination>(), may_differ = false
  for combination, text in entries {
    if not layouts.may_serve(entries, combination, caps_lock) { continue }
    if unicode.nfc(text) == typed {
      readings.push(combination)
    } else if chosen_by.all(it => agrees(stroke, it, combination.modifiers.has(it))) {
      may_differ = true
    }
  }

  shown = chosen_by.filter(it => shown_by(readings, it) is not none)
  held = shown.filter(it => shown_by(readings, it) == true)
  verdict: Verdict = if shown.any(it => not agrees(stroke, it, held.has(it))) {
    :wrong
  } else if may_differ {
    :unverified
  } else {
    :correct
  }

  Character { typing, verdict, held, unshown: Modifier.all.filter(it => not shown.has(it)) }
}

// Whether the app held the modifier, or none if there's no reading or they disagree.
fn shown_by(readings: [Combination], modifier: Modifier) -> Bool? {
  is_held = (try readings.first()).modifiers.has(modifier)
  if readings.all(reading => reading.modifiers.has(modifier) == is_held) { is_held } else { none }
}

// Whether the modifier may really have been held, or not held, at the stroke.
fn agrees(stroke: Stroke, modifier: Modifier, is_held: Bool) -> Bool {
  stroke.unknown.has(modifier) or stroke.down.has(modifier) == is_held
}
