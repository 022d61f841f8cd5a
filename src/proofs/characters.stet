// What it means for a text to be judged rightly.
part of characters

// The verdict is true to the layout and the Caps Lock that the events give at the stroke's press.
pub spec fn follows_layout(
  character: Character,
  stroke: Stroke,
  events: [Event],
  habits: Profile,
) -> Bool {
  history.last_layout(events, stroke.at + 1) is some(line)
    and events[line].action is :layout(name)
    and habits.layouts.get(name) is some(layout)
    and stroke.key is :ordinary(key)
    and layout.get(key) is some(entries)
    and follows_entries(character, stroke, entries, history.caps_lock_at(events, stroke.at + 1))
}

// A text is never wrong if an entry that I may really have chosen gives it. If it isn't wrong, it's
// correct just if they all do.
spec fn follows_entries(
  character: Character,
  stroke: Stroke,
  entries: Entries,
  caps_lock: CapsLock,
) -> Bool {
  (every combination, text in entries {
    if may_be_chosen(combination, entries, stroke, caps_lock) {
      character.verdict != if is_same_text(text, character.typing.text) { :wrong } else { :correct }
    }
  })
    and (character.verdict != :unverified or any combination, text in entries {
      may_be_chosen(combination, entries, stroke, caps_lock)
        and not is_same_text(text, character.typing.text)
    })
}

spec fn is_same_text(a: Str, b: Str) -> Bool { unicode.nfc(a) == unicode.nfc(b) }

spec fn may_be_chosen(
  combination: Combination,
  entries: Entries,
  stroke: Stroke,
  caps_lock: CapsLock,
) -> Bool {
  (every modifier: Modifier {
    stroke.down.has(modifier) == combination.modifiers.has(modifier)
      or (stroke.unknown.has(modifier) and not stroke.down.has(modifier))
      or every other, _ in entries { not other.modifiers.has(modifier) }
  }) and is_allowed(combination, entries, caps_lock)
}

spec fn is_allowed(combination: Combination, entries: Entries, caps_lock: CapsLock) -> Bool {
  if combination.has_caps_lock { return caps_lock != :off }
  caps_lock != :on or every other, _ in entries {
    not other.has_caps_lock or other.modifiers != combination.modifiers
  }
}

pub spec fn is_wrong_just_if_shown(character: Character, stroke: Stroke) -> Bool {
  (character.verdict == :wrong) == any modifier: Modifier {
    is_shown_wrongly(modifier, stroke, character.held, character.unshown)
  }
}

// It's shown held but was up, or is shown not held but was down.
pub spec fn is_shown_wrongly(
  modifier: Modifier,
  stroke: Stroke,
  held: [Modifier],
  unshown: [Modifier],
) -> Bool {
  not unshown.has(modifier)
    and if held.has(modifier) {
      not stroke.down.has(modifier) and not stroke.unknown.has(modifier)
    } else {
      stroke.down.has(modifier)
    }
}

spec fn Setting.is_read_from(self, events: [Event], at: Int) -> Bool {
  @caps_lock == history.caps_lock_at(events, at)
    and if history.last_layout(events, at) is some(line) {
      events[line].action is :layout(name) and @layout == name
    } else {
      @layout is none
    }
}
