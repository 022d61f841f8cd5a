// Finds text that the app typed more often than the tester did.
import json
import unicode
import ./findings { Finding, Mark }
import ./gestures { At, Composition, Gestures, Stroke }
import ./keys { Key }
import ./profile { Profile }
import ./typings { Source, Typing }

// At most one for each stroke or composition.
pub fn findings_of(rebuilt: Gestures, habits: Profile) -> List<Finding> {
  claim are_all_reported(rebuilt, result)

  typings = rebuilt.typings.filter(typing => not typing.text.is_empty())
  var found = List<Finding>()
  groups = typings.group_by(typing => typing.source)
  prove every typing in rebuilt.typings {
    if typing.source is :stroke(_) and not typing.text.is_empty() {
      groups.get(typing.source) is some(group) and group.has(typing)
    }
  }

  prove every owner, group in groups {
    if owner is :stroke(_) {
      every typing in group { typing.source == owner and rebuilt.typings.has(typing) }
    }
  }

  for owner, group in groups {
    invariant every source, its_typings in groups {
      if source is :stroke(_) and not _rest.has(source) and repeats_text(its_typings) {
        is_reported(source, found, rebuilt.typings)
      }
    }

    finding = match owner {
      :stroke(index) => doubled_stroke(rebuilt.strokes[index], group, rebuilt)
      :composition(index) =>
        doubled_composition(rebuilt.compositions[index], group, rebuilt, habits)
    }

    if finding is some(it) { found.push(it) }
  }

  found
}

// If the app types the same text twice for a key, that's reported.
pub spec fn are_all_reported(rebuilt: Gestures, found: [Finding]) -> Bool {
  every first in rebuilt.typings {
    every again in rebuilt.typings {
      if is_typed_twice(first, again) { is_reported(first.source, found, rebuilt.typings) }
    }
  }
}

spec fn repeats_text(typings: [Typing]) -> Bool {
  any first in typings {
    any again in typings { again.text == first.text and again.at != first.at }
  }
}

spec fn is_typed_twice(first: Typing, again: Typing) -> Bool {
  first.source is :stroke(_)
    and again.source == first.source
    and again.at != first.at
    and again.text == first.text
    and not first.text.is_empty()
}

spec fn is_reported(source: Source, found: [Finding], typings: [Typing]) -> Bool {
  any finding in found {
    finding.topic == :doubled_character
      and finding.certainty == :shown
      and any typing in typings { typing.source == source and typing.at == finding.at }
  }
}

// One key may type several characters, such as a pair of quotes, but never the same text twice.
fn doubled_stroke(stroke: Stroke, typings: [Typing], rebuilt: Gestures) -> Finding? {
  claim (result is not none) == repeats_text(typings)
  claim if result is some(finding) { is_double_among(finding, typings) }

  var first_typed = Map<Text, At>()
  for index, typing in typings {
    invariant every earlier in typings[..index] { first_typed.get(earlier.text) == earlier.at }
    invariant every text, at in first_typed {
      any earlier in typings[..index] { earlier.text == text and earlier.at == at }
    }

    first = first_typed.get_or_insert(typing.text, typing.at)
    if first == typing.at { continue }
    var marks: List<Mark> = [
      Mark { at: stroke.at, note: "the keystroke" },
      Mark { at: first, note: "typed" },
      Mark { at: typing.at, note: "typed again" },
    ]

    marks += echo_marks(stroke.at, typing.at, rebuilt)
    summary = "the app typed {json.quote(typing.text)} again for one stroke of {stroke.chord()}"
    return Finding { at: typing.at, topic: :doubled_character, summary, marks }
  }

  none
}

spec fn is_double_among(finding: Finding, typings: [Typing]) -> Bool {
  finding.topic == :doubled_character
    and finding.certainty == :shown
    and any typing in typings { typing.at == finding.at }
}

// The app may type a composition's text in pieces, or change it, but not add to it.
fn doubled_composition(
  composition: Composition,
  typings: [Typing],
  rebuilt: Gestures,
  habits: Profile,
) -> Finding? {
  last_key = composition.strokes.last().map(stroke => rebuilt.strokes[stroke].key)
  if not is_too_much(composition, typings, last_key, habits) { return none }

  // The piece that made it too much.
  index = List
    .filled_by(typings.size, it => it)
    .partition_point(it => not is_too_much(composition, typings[..it + 1], last_key, habits))
  at = typings[index].at
  var marks: List<Mark> = [Mark { at, note: "more than was composed" }]
  if composition.end is some(end) {
    note = if composition.text is none { "composing ends" } else { "the composed text" }
    marks.push(Mark { at: end, note })
  }

  if index > 0 { marks.push(Mark { at: typings[0].at, note: "typed" }) }
  if composition.end != composition.start {
    marks.push(Mark { at: composition.start, note: "composing starts" })
  }

  marks += echo_marks(composition.start, at, rebuilt)
  typed = joined(typings[..index + 1])
  composed = composition.text else composition.draft
  summary = "the app typed {json.quote(typed)} for the composed {json.quote(composed)}"
  kept_for: List<At> = if last_extra_copy(composed, typings) is some(it) { [it] } else { [] }
  Finding { at, topic: :doubled_character, summary, marks, kept_for }
}

// An update needn't show all that was composed, so text that wasn't committed has to be repeated
// too.
fn is_too_much(
  composition: Composition,
  typings: [Typing],
  last_key: Key?,
  habits: Profile,
) -> Bool {
  typed = joined(typings)
  if composition.text == typed { return false }
  if composition.text is some(committed) { return adds_to(committed, typed, last_key, habits) }
  drafted = counts_in(unicode.nfd(composition.draft))
  is_repeated = Set.of(typings.map(typing => typing.text)).size < typings.size
    or counts_in(unicode.nfd(typed))
      .any((c, count) => drafted.get(c) is some(most) and count > most)

  is_repeated and adds_to(composition.draft, typed, last_key, habits)
}

// The piece that completes the last copy of the composed text, if there's more than one copy.
fn last_extra_copy(text: Str, typings: [Typing]) -> At? {
  // In NFC, a leading accent could join two copies.
  composed = unicode.nfd(text)
  pieces = typings.map(typing => unicode.nfd(typing.text))
  typed = pieces.join("")
  if typed.count(composed) < 2 { return none }

  var bytes_after = (typed.split_text(composed).last() else panic("a split has a part")).size
  for index, piece in reverse pieces {
    if bytes_after < piece.size { return typings[index].at }
    bytes_after -= piece.size
  }

  panic("the pieces hold the copies")
}

fn joined(typings: [Typing]) -> Text { typings.map(typing => typing.text).join("") }

// `last_key` ended the composition, and may type one character of its own. That has to differ from
// all the others, composed or typed, or it couldn't be told from a doubled one.
fn adds_to(committed: Str, typed: Str, last_key: Key?, habits: Profile) -> Bool {
  // Two copies can pass the count below, if a leading accent joins them.
  if not committed.is_empty() and typed.starts_with(committed.repeat(2)) { return true }

  (composed, counts) = (counts_in(unicode.nfc(committed)), counts_in(unicode.nfc(typed)))
  has_own = last_key is some(key)
    and counts.any((c, count) => count == 1 and not composed.has(c) and may_forward(key, c, habits))

  counts.values().sum() > composed.values().sum() + if has_own { 1 } else { 0 }
}

fn counts_in(text: Str) -> Map<Char, Int> {
  var counts = Map<Char, Int>()
  for c in text.chars { counts.increment(c) }
  counts
}

// Whether a key that ends a composition may go on to type this. A recording can't say which key a
// stand-in was, so that goes by the character: a space or ASCII punctuation.
fn may_forward(key: Key, c: Char, habits: Profile) -> Bool {
  if habits.compose_forwards.has(key) { return true }
  habits.stand_ins.has(key) and c is ' '..='~' and c is not 'a'..='z' | 'A'..='Z' | '0'..='9'
}

fn echo_marks(from: At, to: At, rebuilt: Gestures) -> List<Mark> {
  if to < from { return [] }
  offset = rebuilt.roles[from..to].find(:echo) else return []
  [Mark { at: from + offset, note: "the system sends it again" }]
}
