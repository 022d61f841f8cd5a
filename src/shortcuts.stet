// Judges each shortcut that the app fired.
import ./findings { Finding, Mark }
import ./gestures { At, Firing, Gestures, Stroke }
import ./keys { Modifier }
import ./recording { Chord }

pub type Verdict =
  | correct
  | on_repeat   // right in itself, but the key was only being held
  | unverified  // It depends on a key whose state was unknown.
  | mid_composition
  | unprompted  // Its key wasn't the last one pressed.
  | doubled
  | wrong_modifiers

// The verdict on each of `rebuilt.firings`.
pub fn judge_all(rebuilt: Gestures) -> List<Verdict> {
  claim result.size == rebuilt.firings.size

  // A shortcut is reported as mid-composition exactly when it was.
  claim every index, firing in rebuilt.firings {
    (result[index] == :mid_composition)
      == (firing.during is not none
        or (firing.stroke is some(stroke) and rebuilt.strokes[stroke].composition is not none))
  }

  // A correct one took a fresh press, which no composition consumed, of just the keys in its chord.
  claim every index, firing in rebuilt.firings {
    if result[index] == :correct {
      firing.stroke is some(stroke) and is_deliberate(rebuilt.strokes[stroke], firing.chord)
    }
  }

  claim every index, firing in rebuilt.firings {
    if result[index] == :wrong_modifiers {
      firing.stroke is some(stroke)
        and any modifier: Modifier { is_wrong(modifier, rebuilt.strokes[stroke], firing.chord) }
    }
  }

  List.filled_by(rebuilt.firings.size, index => {
    firing = rebuilt.firings[index]
    judge(
      firing,
      firing.stroke.map(it => rebuilt.strokes[it]),
      earlier_firing(rebuilt.firings, index) is not none,
    )
  })
}

// The chord is for the stroke's key, but has a modifier that was up, or lacks one that was down.
pub spec fn is_wrong(modifier: Modifier, stroke: Stroke, chord: Chord) -> Bool {
  is_key_of(chord, stroke)
    and if chord.modifiers.has(modifier) {
      not stroke.down.has(modifier) and not stroke.unknown.has(modifier)
    } else {
      stroke.down.has(modifier)
    }
}

// The stroke is of the chord's ordinary key, or if it has none, of one of its modifiers.
pub spec fn is_key_of(chord: Chord, stroke: Stroke) -> Bool {
  if chord.key is some(name) {
    stroke.key is :ordinary(pressed) and pressed == name
  } else {
    stroke.key is :modifier(modifier, _) and chord.modifiers.has(modifier)
  }
}

spec fn is_deliberate(stroke: Stroke, chord: Chord) -> Bool {
  stroke.kind == :fresh
    and stroke.composition is none
    and is_key_of(chord, stroke)
    and every modifier: Modifier {
      not stroke.unknown.has(modifier)
        and stroke.down.has(modifier) == chord.modifiers.has(modifier)
    }
}

fn judge(firing: Firing, last_stroke: Stroke?, is_second: Bool) -> Verdict {
  if firing.during is not none { return :mid_composition }
  stroke = last_stroke else return :unprompted
  if stroke.composition is not none { return :mid_composition }
  if not firing.chord.is_for(stroke.key) { return :unprompted }
  if is_second { return :doubled }

  used = firing.chord.modifiers
  has_extra = used.any(it => not stroke.down.has(it) and not stroke.unknown.has(it))
  if has_extra or stroke.down.any(it => not used.has(it)) { return :wrong_modifiers }
  if not stroke.unknown.is_empty() or stroke.kind == :unsure { return :unverified }
  if stroke.kind == :fresh { :correct } else { :on_repeat }
}

// Where the same stroke last fired the same chord. A stroke's firings are all side by side.
fn earlier_firing(firings: [Firing], index: Size) -> At? {
  firing = firings[index]
  earlier =
    try firings[..index].last_where(it => it.stroke != firing.stroke or it.chord == firing.chord)
  if earlier.stroke == firing.stroke { earlier.at } else { none }
}

// Wrong modifiers aren't reported here, since they're a sign of what the app believed.
pub fn findings_of(rebuilt: Gestures, verdicts: [Verdict]) -> List<Finding> {
  claim every index, firing in rebuilt.firings { is_reported(firing, verdicts[index], result) }

  var found = List<Finding>()
  for index, firing in rebuilt.firings {
    match verdicts[index] {
      :mid_composition => found.push(mid_composition_finding(firing, rebuilt))
      :unprompted => found.push(unprompted_finding(firing, rebuilt))
      :doubled => found.push(doubled_finding(index, rebuilt))
      :correct | :on_repeat | :unverified | :wrong_modifiers => {}
    }
  }

  found
}

pub spec fn is_reported(firing: Firing, verdict: Verdict, found: [Finding]) -> Bool {
  verdict is not :mid_composition | :unprompted | :doubled
    or any finding in found { finding.at == firing.at and finding.accounts_for(firing.at) }
}

fn mid_composition_finding(firing: Firing, rebuilt: Gestures) -> Finding {
  var marks: List<Mark> = [Mark { at: firing.at, note: "the app fires a shortcut" }]
  var index = firing.during, summary = "the app fired {firing.chord} while text was being composed"
  if firing.stroke is some(it) and rebuilt.strokes[it].composition is some(consumer) {
    marks.push(Mark { at: rebuilt.strokes[it].at, note: "the composition consumes this key" })
    summary = "the app fired {firing.chord} on a key that went into composing text"
    index = consumer
  }

  composition = rebuilt.compositions[index else panic("the verdict needs a composition")]
  if composition.end != composition.start {
    marks.push(Mark { at: composition.start, note: "composing starts" })
  }

  if composition.end is some(at) { marks.push(Mark { at, note: "composing ends" }) }
  Finding { at: firing.at, topic: :mid_composition, summary, marks, kept_for: [firing.at] }
}

fn unprompted_finding(firing: Firing, rebuilt: Gestures) -> Finding {
  var marks: List<Mark> = [Mark { at: firing.at, note: "the app fires a shortcut" }]
  var reason = "no key had been pressed since the window gained the focus"
  if firing.stroke is some(it) {
    marks.push(Mark { at: rebuilt.strokes[it].at, note: "the last press" })
    reason = "the last key pressed was {rebuilt.strokes[it].key}"
  }

  summary = "the app fired {firing.chord}, but {reason}"
  Finding { at: firing.at, topic: :unprompted_shortcut, summary, marks, kept_for: [firing.at] }
}

fn doubled_finding(index: Size, rebuilt: Gestures) -> Finding {
  firing = rebuilt.firings[index]
  earlier = earlier_firing(rebuilt.firings, index) else panic("the verdict needs an earlier firing")
  stroke = rebuilt.strokes[firing.stroke else panic("the verdict needs a stroke")]
  Finding {
    at: firing.at,
    topic: :doubled_shortcut,
    summary: "the app fired {firing.chord} again for the same keystroke",
    marks: [
      Mark { at: stroke.at, note: "the keystroke" },
      Mark { at: earlier, note: "fired" },
      Mark { at: firing.at, note: "fired again" },
    ],
    kept_for: [firing.at],
  }
}
