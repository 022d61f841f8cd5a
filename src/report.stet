// Words the results for a tester.
import json
import printf
import unicode
import ./analysis { Analysis }
import ./characters
import ./findings { Finding }
import ./gestures { At, Composition }
import ./holds { Hold }

// `source` is the recording's lines, which the excerpts quote.
pub fn text(title: Str, analyzed: Analysis, source: [Str], lists_gestures: Bool) -> Text {
  var lines: List<Text> = ["{title}: {verdict_text(analyzed)}"]
  if lists_gestures { lines += gesture_lines(analyzed) }
  for finding in analyzed.findings {
    lines.push("")
    lines += finding_lines(finding, analyzed, source)
  }

  if not analyzed.findings.is_empty() { lines.push("") }
  lines += summary_lines(analyzed)
  if characters.has_layout(analyzed.events) { lines.push(characters_line(analyzed)) }

  // A recording's text mustn't be able to drive the terminal.
  lines.map(line => "{printf.replace_control_chars(line)}\n").join("")
}

fn verdict_text(analyzed: Analysis) -> Text {
  count = analyzed.divergence_count()
  undecided = analyzed.findings.size - count
  found = if count == 0 {
    "no divergence found"
  } else {
    count.with_noun("divergence", "divergences")
  }

  if undecided == 0 { found } else { "{found}, {undecided} undecided" }
}

fn finding_lines(finding: Finding, analyzed: Analysis, source: [Str]) -> List<Text> {
  line = analyzed.events[finding.at].line
  heading = "line {line}: {finding.topic.title}{finding.certainty.suffix}: {finding.summary}"
  [heading] + finding.details.map(detail => "  {detail}") + excerpt_lines(finding, analyzed, source)
}

const widest_column = 48  // A longer event pushes its own note aside, and not everyone else's.

fn excerpt_lines(finding: Finding, analyzed: Analysis, source: [Str]) -> List<Text> {
  shown = findings.excerpt(finding.marks)
  numbers = shown.map(at => "{analyzed.events[at].line}")
  quotes = shown.map(at => quoted_event(at, analyzed, source))
  number_width = numbers.map(it => it.size).max() else panic("a finding marks its own event")
  widest_quote = quotes.map(it => unicode.display_width(it)).max() else panic("as above")
  quote_width = min(widest_quote, widest_column)

  var lines = List<Text>()
  for row, at in shown {
    if row > 0 and at > shown[row - 1] + 1 {
      skipped = (at - shown[row - 1] - 1).with_noun("event", "events")
      lines.push("  {" ".repeat(number_width)} | ... {skipped}")
    }

    notes = finding.marks.filter(mark => mark.at == at).map(mark => mark.note).join("; ")
    text = if notes.is_empty() {
      quotes[row]
    } else {
      "{unicode.pad_end(quotes[row], quote_width)}  <- {notes}"
    }

    lines.push("  {numbers[row].pad_start(number_width)} | {text}")
  }

  lines
}

// The event as it was recorded, and then the key that its code stands for.
fn quoted_event(at: At, analyzed: Analysis, source: [Str]) -> Text {
  event = analyzed.events[at]
  quote = source[event.line - 1].trim().replace("\t", " ")
  key = event.key() else return quote
  remark = match analyzed.rebuilt.roles[at] {
    :stroke(stroke) => match analyzed.rebuilt.strokes[stroke].kind {
      :repeat => ", repeat"
      :unsure => ", may be a repeat"
      :fresh | :echo => ""
    }
    :echo => ", echo"
    :phantom => ", phantom"
    :other => ""
  }

  "{quote} ({key}{remark})"
}

// One line for each gesture. A modifier shows in the chords that it's part of.
fn gesture_lines(analyzed: Analysis) -> List<Text> {
  rebuilt = analyzed.rebuilt
  events = analyzed.events
  var entries = List<(At, Text)>(), consumed = List.filled(rebuilt.compositions.size, List<Text>())
  for hold in holds.all_in(rebuilt.strokes, events) {
    if hold.first.composition is some(composition) {
      consumed[composition].push(consumed_text(hold))
    } else {
      entries.push((hold.first.at, hold_text(hold)))
    }
  }

  for index, composition in rebuilt.compositions {
    entries.push((composition.start, composition_text(composition, consumed[index])))
  }

  entries.retain(((at, _)) => analyzed.is_in_test(at))
  entries.sort_by_int(((at, _)) => at)
  entries.map(((at, text)) => "  line {events[at].line}: {text}")
}

fn hold_text(hold: Hold) -> Text {
  text = ([hold.first.chord()] + remarks_on(hold)).join(", ")
  unknown = hold.first.unknown.map(it => it.label)
  if unknown.is_empty() { text } else { "{text} ({unknown.join(", ")} unknown)" }
}

fn consumed_text(hold: Hold) -> Text {
  remarks = remarks_on(hold)
  if remarks.is_empty() {
    hold.first.chord()
  } else {
    "{hold.first.chord()} ({remarks.join("; ")})"
  }
}

// How it differs from a single fresh press.
fn remarks_on(hold: Hold) -> List<Text> {
  var remarks = List<Text>()
  if hold.first.kind == :unsure { remarks.push("pressed or still held") }
  if hold.first.kind == :repeat {
    remarks.push("still held for {(hold.later_repeats + 1).with_noun("repeat", "repeats")}")
  } else if hold.later_repeats > 0 {
    remarks.push("held for {hold.later_repeats.with_noun("repeat", "repeats")}")
  }

  remarks
}

fn composition_text(composition: Composition, used: [Text]) -> Text {
  outcome = match (composition.text, composition.end) {
    (some(text), _) => "composed {json.quote(text)}"
    (none, some(_)) => "canceled composing"
    (none, none) => "left off composing"
  }

  if used.is_empty() { outcome } else { "{outcome} with {used.join(", ")}" }
}

fn summary_lines(analyzed: Analysis) -> List<Text> {
  rebuilt = analyzed.rebuilt
  kinds = rebuilt.strokes.filter_map(it => if analyzed.is_in_test(it.at) { it.kind } else { none })
  compositions = rebuilt.compositions.count(it => analyzed.is_in_test(it.start))
  verdicts =
    analyzed.verdicts[rebuilt.firings.partition_point(it => not analyzed.is_in_test(it.at))..]
  [
    counts_line("Keys", [
      (kinds.count(it => it == :fresh), "fresh press", "fresh presses"),
      (kinds.count(it => it == :repeat), "repeat", "repeats"),
      (kinds.count(it => it == :unsure), "that may be a repeat", "that may be repeats"),
      (compositions, "composition", "compositions"),
    ]),
    counts_line("Shortcuts", [
      (verdicts.count(it => it == :correct), "correct", "correct"),
      (verdicts.count(it => it == :on_repeat), "on a repeat", "on repeats"),
      (verdicts.count(it => it == :unverified), "unverified", "unverified"),
      (verdicts.count(it => it is not :correct | :on_repeat | :unverified), "wrong", "wrong"),
    ]),
  ]
}

fn characters_line(analyzed: Analysis) -> Text {
  verdicts = analyzed.characters.filter_map((_, it) => if analyzed.is_in_test(it.typing.at) {
    it.verdict
  } else {
    none
  })

  counts_line("Characters", [
    (verdicts.count(it => it == :correct), "correct", "correct"),
    (verdicts.count(it => it == :unverified), "unverified", "unverified"),
    (verdicts.count(it => it == :wrong), "wrong", "wrong"),
  ])
}

// Each count comes with its singular and plural. The zeros are left out.
fn counts_line(title: Str, counts: [(Int, Str, Str)]) -> Text {
  parts = counts.filter(it => it.0 > 0).map(((count, one, many)) => count.with_noun(one, many))
  "{title}: {if parts.is_empty() { "none" } else { parts.join(", ") }}."
}
