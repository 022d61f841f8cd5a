// Whose text is whose shows in what's then called doubled.
import random
import ./doubles { doubled, drawn_text, in_pieces, quoted }
import ./samples { one_of }

const run_on = `0 compose start; 50 compose commit "그"; 50 compose start; 51 down A`

test "text after the key that ends a composition belongs to it, though the next has started" {
  expect doubled(run_on + `; 51 app text "그"; 51 app text "그"`) == "[1, 2, 5, 6]"
  expect doubled(run_on + `; 51 app text "그"; 90 compose commit "마"; 90 app text "마"`) == ""
}

const handed_over = `0 compose start; 50 down E; 50 compose commit "한"; 50 app text "한"; `
  + `50 compose update "ㄱ"`

const next_text = `60 app text "ㄱ"`
const curly = `60 app text "’"`
const apostrophe = `0 compose start; 50 down Space; 50 compose commit "'"`

// Whose text is it? A copy goes by its characters until another key comes, and the rest by its
// place.
test doubled {
  `0 down E; 0 compose commit "한"; 0 compose commit "ㄱ"; 0 app text "ㄱ"; 0 app text "한"` => ""
  "{handed_over}; {next_text}; {next_text}"                                    => "[5, 6, 7]"
  "{handed_over}; {next_text}; 60 down A; 60 compose cancel; {next_text}"      => "[5, 6, 8, 9]"
  handed_over + `; 60 compose cancel; 60 app text "ㄱㄱ"`                      => "[5, 6, 7]"
  handed_over + `; 60 compose commit "ㄱ"; 60 app text "한"`                   => "[1, 3, 4, 7]"
  handed_over + `; 60 down A; 60 compose commit "가"; 60 app text "한"`        => ""
  "{handed_over}; 60 down A; 60 compose cancel; {next_text}; {next_text}"      => "[6, 8, 9]"
  handed_over + `; 60 compose commit "ㄱ"; ` + curly                           => ""
  "{handed_over}; 60 compose cancel; {curly}"                                  => ""
  "{apostrophe}; {curly}; 60 compose update \"'\"; 60 compose cancel; {curly}" => ""
  "{apostrophe}; {curly}; 60 compose start; 60 compose cancel; {curly}"        => "[1, 3, 4, 7]"
  `0 compose commit "a"; 0 compose update "aa"; 0 app text "a"; 0 app text "a"; 0 app text "aa"` => "[2, 3, 5]"

  // One of the known limits in README.md.
  handed_over + `; 60 app text "G"; 60 compose commit "ㄱ"`                    => "[1, 3, 4, 6]"
}

test "the first's text is doubled if it's typed twice before a second with the same text starts" {
  twice = `0 down A; 0 compose commit "a"; 0 app text "a"; 0 app text "a"; 0 compose update "a"`
  expect doubled(twice + each(`; 0 compose cancel`, `; 0 compose commit "a"; 0 app text "a"`))
    == "[2, 3, 4]"
}

test "an accent's piece that runs into the second copy is doubled, though a cancel comes first" {
  script = `0 compose commit "é"; 0 app text "e"; 0 compose start; 0 compose cancel`
  expect doubled(script + `; 0 app text "\u0301e"; 0 app text "\u0301"`) == "[1, 2, 5]"
}

// One key ends a composition and starts the next. It may be recorded just after the first one ends.
data Pair { first: Text, second: Text, lines: List<Text> }

fn drawn_pair(first_end: Str, second_end: Str, edit rng: random.Rng) -> Pair {
  first = drawn_text(edit rng)
  second = if rng.below(3) == 0 { copy first } else { drawn_text(edit rng) }
  var lines = ending(first, first_end)
  if second_end != "commit" or rng.below(2) == 0 { lines.push("compose update {quoted(second)}") }
  lines += ending(second, second_end)
  lines.insert(if first_end == "commit" { rng.below(2) } else { 0 }, "down Enter")
  if rng.below(2) == 0 { lines.insert(2 + rng.below(lines.size - 1), "blur") }
  Pair { first, second, lines }
}

fn ending(text: Str, how: Str) -> List<Text> {
  match how {
    "commit" => ["compose commit {quoted(text)}"]
    "cancel" => ["compose cancel"]
    else => []
  }
}

// The app types the pieces in order, anywhere after the first `earliest` lines.
fn Pair.doubled_by(self, pieces: [Text], earliest: Int, edit rng: random.Rng) -> Text {
  var lines = copy @lines
  places = pieces.map(_ => earliest + rng.below(@lines.size - earliest + 1)).sorted()
  for index, piece in pieces {
    lines.insert(places[index] + index, "app text {quoted(piece)}")
  }

  doubled("0 compose update {quoted(@first)}; {lines.map(line => "50 {line}").join("; ")}")
}

// How many of its lines come before the second composition can be seen to be under way.
fn Pair.lines_until_second(self) -> Int {
  @lines.find_last_where(line => line.starts_with("compose update")).map(it => it + 1)
    else @lines.size
}

test "two compositions' committed texts may each be typed once, until another key" (seed: u32) {
  var rng = random.new(seed)
  pair = drawn_pair("commit", "commit", edit rng)
  expect pair.doubled_by(in_pieces(pair.first + pair.second, edit rng), 1, edit rng) == ""
}

test "each of two compositions' texts may be typed once, but not twice, however they end" (
  seed: u32,
) {
  var rng = random.new(seed)
  ends = (each("commit", "cancel"), each("commit", "cancel", "neither"))
  pair = drawn_pair(ends.0, ends.1, edit rng)
  (firsts, seconds) = each((1, 1), (1, 0), (0, 1), (2, 1), (1, 2), (2, 0), (0, 2))
  pieces = List.filled(firsts, pair.first) + List.filled(seconds, pair.second)

  is_reported = pair.doubled_by(pieces, pair.lines_until_second(), edit rng) != ""
  if ends == ("cancel", "commit") and pair.first == pair.second {
    expect is_reported == (pieces.size > 1)  // It was only composed once.
  } else if firsts < 2 and seconds < 2 {
    expect not is_reported
  } else {
    // No recording could tell one text twice from the other, or both, if they're spelled the same.
    readings = [pair.first, pair.second, pair.first + pair.second].map(it => unicode.nfd(it))
    expect is_reported or readings.has(unicode.nfd(pieces.join("")))
  }
}

test "empty compositions that are canceled don't hide a double, or make one" (seed: u32) {
  var rng = random.new(seed)
  composed = drawn_text(edit rng)
  typed = each(copy composed, "’".repeat(unicode.nfc(composed).char_count()))
  copies = each(1, 2)
  var lines = in_pieces(typed.repeat(copies), edit rng).map(it => "50 app text {quoted(it)}")
  committed_at = rng.below(lines.size + 1)
  lines.insert(committed_at, "50 compose commit {quoted(composed)}")
  for _ in 0..=rng.below(3) {
    opening = one_of(["start", `update ""`], edit rng)
    place = committed_at + 1 + rng.below(lines.size - committed_at)
    lines.insert(place, "50 compose {opening}; 50 compose cancel")
  }

  lines.insert(rng.below(lines.size + 1), "50 down {each("Space", "Process", "Enter")}")
  expect (doubled("0 down A; 0 compose start; {lines.join("; ")}") != "") == (copies == 2)
}
