// A place where the app and the tester diverged, and the events that show it.
import ./gestures { At }

pub table Topic       | title: Str {
  stuck_modifier      | "stuck modifier"
  stuck_key           | "stuck key"
  missed_modifier     | "missed modifier"
  doubled_character   | "doubled character"
  doubled_shortcut    | "doubled shortcut"
  mid_composition     | "shortcut while composing"
  unprompted_shortcut | "shortcut without a press"
}

pub table Certainty | suffix: Str {
  // The app's own lines show it.
  shown             | ""
  // It follows from the events that the app was sent, but none of the app's lines bear on it.
  inferred          | " (inferred)"
  // It depends on a key whose state was unknown.
  undecided         | " (undecided)"
}

// An event that's responsible, and its part in the matter.
pub data Mark { at: At, note: Text }

// A finding names a few turning points, and never one event for each key that was typed.
pub type Marks = List<Mark> where it.size <= 8

pub data Finding {
  at: At,  // where the two diverged
  topic: Topic,
  certainty: Certainty = :shown,
  summary: Text,
  details: List<Text> = [],
  marks: Marks,

  // The app's lines for which `--from` may keep this finding, if it began in the setup and they're
  // in the test: its wrong shortcuts, its wrong characters, and the last copy of composed text that
  // was typed twice or more. A key's doubled text has none.
  kept_for: List<At> = [],
} where certainty == :shown or kept_for.is_empty()

// The app's own lines show a stuck or missed modifier, which began at this position or earlier.
pub spec fn Finding.shows_wrong_modifier_by(self, at: Int) -> Bool {
  @certainty == :shown and @topic is :stuck_modifier | :missed_modifier and @at <= at
}

// It's held against the app, and tells the tester of the app's line at this position.
pub spec fn Finding.accounts_for(self, answer: At) -> Bool {
  @certainty == :shown and @kept_for.has(answer)
}

// The events to print, in order: the marked ones, and any run of up to three between two of them.
pub fn excerpt(marks: Marks) -> List<At> {
  claim every mark in marks { result.has(mark.at) }
  claim result.size <= 32

  var shown = List<At>()
  positions = marks.map(mark => mark.at).sorted()
  for index, at in positions {
    invariant shown.size <= 4 * index

    if shown.last() is some(last) and last == at { continue }
    if shown.last() is some(last) and at - last <= 4 {
      for between in last + 1..at { shown.push(between) }
    }

    shown.push(at)
  }

  shown
}
