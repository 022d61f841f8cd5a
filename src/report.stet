// Words the results for a tester.
import json
import ./gestures { Composition, Gestures, Stroke }
import ./recording { Event }

// One line for each gesture. A modifier shows in the chords that it's part of.
pub fn gesture_lines(rebuilt: Gestures, events: [Event]) -> List<Text> {
  var entries = rebuilt.compositions.map(it => (it.start, composition_text(it, rebuilt.strokes)))
  strokes = rebuilt.strokes.filter(it => it.key is :ordinary(_) and it.composition is none)
  var first = 0
  while first < strokes.size {
    stroke = strokes[first]
    rest = strokes[first + 1..]
    repeats =
      rest.find_where(it => it.kind != :repeat or it.chord() != stroke.chord()) else rest.size
    entries.push((stroke.at, stroke_text(stroke, repeats)))
    first += 1 + repeats
  }

  entries.sort_by_int(((at, _)) => at)
  entries.map(((at, text)) => "  line {events[at].line}: {text}")
}

fn stroke_text(stroke: Stroke, later_repeats: Int) -> Text {
  var text = stroke.chord()
  if stroke.kind == :unsure { text += ", pressed or still held" }
  if stroke.kind == :repeat {
    text += ", still held for {(later_repeats + 1).with_noun("repeat", "repeats")}"
  } else if later_repeats > 0 {
    text += ", held for {later_repeats.with_noun("repeat", "repeats")}"
  }

  if not stroke.unknown.is_empty() {
    text += " ({stroke.unknown.map(it => it.label).join(", ")} unknown)"
  }

  text
}

fn composition_text(composition: Composition, strokes: [Stroke]) -> Text {
  outcome = match (composition.text, composition.end) {
    (some(text), _) => "composed {json.quote(text)}"
    (none, some(_)) => "canceled composing"
    (none, none) => "left off composing"
  }

  used = composition.strokes.map(it => strokes[it]).filter(it => it.key is :ordinary(_))
  if used.is_empty() { outcome } else { "{outcome} with {used.map(it => it.chord()).join(", ")}" }
}

pub fn summary(rebuilt: Gestures) -> Text {
  strokes = rebuilt.strokes
  counts_line("Keys", [
    (strokes.count(it => it.kind == :fresh), "fresh press", "fresh presses"),
    (strokes.count(it => it.kind == :repeat), "repeat", "repeats"),
    (strokes.count(it => it.kind == :unsure), "that may be a repeat", "that may be repeats"),
    (rebuilt.compositions.size, "composition", "compositions"),
  ])
}

// Each count comes with its singular and plural. The zeros are left out.
fn counts_line(title: Str, counts: [(Int, Str, Str)]) -> Text {
  parts = counts.filter(it => it.0 > 0).map(((count, one, many)) => count.with_noun(one, many))
  "{title}: {if parts.is_empty() { "none" } else { parts.join(", ") }}."
}
