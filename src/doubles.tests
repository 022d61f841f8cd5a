import random
import ./gestures
import ./samples { one_of }

// The lines that each finding marks.
pub fn doubled(script: Str) -> Text {
  habits = Profile {
    ..samples.with_stand_in(),
    repeats: :paired(1),
    echo_within_ms: 3,
    compose_lead_ms: 10,
    compose_tail_ms: 5,
    compose_forwards: [:ordinary("Space")],
  }

  found = findings_of(gestures.rebuild(samples.events(script, habits), habits), habits)
  found.map(finding => "{finding.marks.map(mark => mark.at + 1).sorted()}").join(" ")
}

const a = `0 down A; 0 app text "a"`

test doubled {
  a + `; 50 up A; 90 down A; 90 app text "a"`    => ""
  a + `; 500 up A; 500 down A; 500 app text "a"` => ""
  a + `; 0 app text ")"`                         => ""
  `0 down Quote; 0 app text "''"`                => ""
  `0 down A; 0 app text ""; 0 app text ""`       => ""
  `0 app text "a"; 0 app text "a"`               => ""
  a + `; 0 app text "a"; 0 app text "a"`         => "[1, 2, 3]"
  a + `; 50 up A; 50 app text "a"`               => "[1, 2, 4]"
  a + `; 2 down A; 2 app text "a"`               => "[1, 2, 3, 4]"
}

const accent = `0 down Quote; 1 compose start; 90 down E`
const commit = `; 91 compose commit "é"`

test doubled {
  accent + commit + `; 91 app text "é"`                                        => ""
  accent + `; 90 app text "é"` + commit                                        => ""
  accent + commit + `; 91 app text "e\u0301"`                                  => ""
  accent + commit + `; 91 app text "É"`                                        => ""
  accent + `; 91 compose cancel; 91 app text "'"`                              => ""
  `0 compose commit "ここ"; 0 app text "こ"; 0 app text "こ"`                  => ""
  `0 compose commit "한"; 0 compose start; 0 app text "한"; 50 compose commit "글"; 50 app text "글"` => ""
  `0 compose start; 50 down Space; 50 compose commit "한"; 50 app text "한"; 50 app text " "` => ""

  accent + commit + `; 91 app text "é"; 91 app text "é"`                       => "[2, 4, 5, 6]"
  accent + commit + `; 91 app text "éé"`                                       => "[2, 4, 5]"
  accent + `; 90 app text "e"` + commit + `; 91 app text "é"`                  => "[2, 4, 5, 6]"
  `0 compose start` + commit + `; 91 app text "é"; 92 down E; 92 app text "e"` => "[1, 2, 3, 5]"
  `0 compose start; 50 down Space; 50 compose commit "한"; 50 app text "한한"` => "[1, 3, 4]"
  `0 down A; 0 compose commit "a"; 0 app text "a"; 1 down A; 1 compose commit "a"; 1 app text "a"` => "[2, 3, 4, 6]"
}

// Whether the app is blamed when this key ends a composition, and the app then types these pieces.
fn is_blamed(key: Str, composed: Str, pieces: [Text], habits: Profile) -> Bool {
  var script = "0 compose start; 50 down {key}; 50 compose commit {quoted(composed)}"
  for piece in pieces { script += "; 50 app text {quoted(piece)}" }
  not findings_of(gestures.rebuild(samples.events(script, habits), habits), habits).is_empty()
}

// A bare semicolon would end the script's line.
pub fn quoted(text: Str) -> Text { json.quote(text).replace(";", `\u003b`) }

const space_and_punctuation = " !\"#$%&'()*+,-./:;<=>?@[\\]^_`\{|}~"

test "a stand-in may add one space or ASCII punctuation mark, and a listed key any one character" {
  own = "{Char.of(u32(each(0..0x100))) else panic("it's in Latin-1")}"
  key = each("Process", "Enter")
  is_listed = each(false, true)
  var habits = samples.with_stand_in()
  if is_listed { habits.compose_forwards = [:ordinary(key)] }
  is_allowed = is_listed or (key == "Process" and space_and_punctuation.contains(own))
  expect is_blamed(key, "그", ["그", own], habits) == not is_allowed
  expect is_blamed(key, "그", ["그{own}"], habits) == not is_allowed

  // It may never add two, or one that was composed or typed already.
  expect is_blamed(key, "그", [own, own], habits)
  expect is_blamed(key, "그", ["그", own, "."], habits)
  expect is_blamed(key, "그", ["그", ".", own], habits)
  expect is_blamed(key, "{own}그", ["{own}그", own], habits)
}

test "a stand-in may not add a space or punctuation from outside ASCII" {
  own = each("。", "．", "\u{3000}")
  expect is_blamed("Process", "그", ["그", own], samples.with_stand_in())
}

test "two copies of the composed text are doubled, though they join into fewer characters" {
  script = `0 compose start; 50 down Space; 50 compose commit "\u0301e"`
  expect doubled(script + `; 50 app text "\u0301e\u0301e"`) == "[1, 3, 4]"
}

const composable = ['그', 'e', '\u{301}', '\u{1100}', '\u{1161}', '.', ' ', '。']

pub fn drawn_text(edit rng: random.Rng) -> Text {
  var text = ""
  for _ in 0..=rng.below(3) { text.push_char(one_of(composable, edit rng)) }
  text
}

pub fn in_pieces(text: Str, edit rng: random.Rng) -> List<Text> {
  var pieces: List<Text> = [""]
  for c in text.chars {
    if rng.below(3) == 0 { pieces.push("") }
    pieces[pieces.size - 1].push_char(c)
  }

  pieces
}

test "text is judged the same in any pieces, and what was composed is never too much" (seed: u32) {
  var rng = random.new(seed)
  key = each("Process", "Enter")
  habits = samples.with_stand_in()
  composed = drawn_text(edit rng)
  typed = each(copy composed, drawn_text(edit rng), composed + drawn_text(edit rng))
  is_too_much = is_blamed(key, composed, in_pieces(typed, edit rng), habits)
  expect is_too_much == is_blamed(key, composed, [typed], habits)
  if typed == composed { expect not is_too_much }
}

test "composed text that's typed twice is reported, whichever key ended it" (seed: u32) {
  var rng = random.new(seed)
  composed = drawn_text(edit rng)
  pieces = in_pieces(composed.repeat(2), edit rng)

  // The key comes anywhere, and the next composition may start anywhere after the commit.
  var lines = pieces.map(piece => "50 app text {quoted(piece)}")
  if rng.below(2) == 0 { lines.insert(rng.below(lines.size + 1), "50 compose start") }
  lines.insert(0, "50 compose commit {quoted(composed)}")
  lines.insert(rng.below(lines.size + 1), "50 down {each("Space", "Process", "Enter", "Alt")}")
  expect doubled("0 compose start; {lines.join("; ")}") != ""
}

test "text that's typed on losing the focus, and again when it's committed, is doubled" {
  away = `0 down A; 1 compose start; 10 blur; 11 app text "か"; 900 focus`
  expect doubled(away + `; 901 compose commit "か"; 902 app text "か"`) == "[2, 4, 6, 7]"
}

const x_twice = `; 92 app text "x"; 92 app text "x"`

// A composition that commits nothing doesn't excuse a key that types twice.
test doubled {
  accent + `; 91 compose cancel` + x_twice => "[3, 5, 6]"
  accent + x_twice                         => "[3, 4, 5]"
  accent + `; 90 app text "x"; 91 compose cancel; 92 app text "x"` => "[3, 4, 6]"
  `0 compose start; 91 compose cancel; 92 down E` + x_twice => "[3, 4, 5]"
  accent + `; 91 compose cancel; 92 app text "'"; 92 app text "x"` => ""
  accent + `; 90 app text "e"; 120 up E; 200 down E; 200 app text "e"` => ""
  `0 down A; 0 compose commit "a"; 0 app text "a"; 0 compose start; 50 compose cancel; 50 app text "b"` => ""
}

test "a composition that commits nothing changes nothing about what's doubled" (seed: u32) {
  var rng = random.new(seed), lines = List<Text>(), time = 0
  steps: List<Text> = [
    "down A",
    "up A",
    `app text "a"`,
    `app text "e"`,
    "compose start",
    "compose cancel",
  ]
  for _ in 0..rng.below(12) {
    time += one_of([0, 5, 100], edit rng)
    lines.push("{time} {one_of(steps, edit rng)}")
  }

  without = lines.map(line => if line.contains("compose") {
    "{line.cut(' ').0} app holds none"
  } else {
    line
  })

  expect doubled(lines.join(";")) == doubled(without.join(";"))
}

test "a letter and its accent may be typed one after the other" {
  composed = each("é", "e\u{301}")
  expect not is_blamed("E", composed, ["e", "\u{301}"], samples.plain())
}

// The app may put any character in the place of each one that was composed.
test "text that the app changes and types twice is reported, whichever key ended it" (seed: u32) {
  var rng = random.new(seed), changed = ""
  key = each("Space", "Process", "Enter")
  habits = Profile { ..samples.with_stand_in(), compose_forwards: [:ordinary("Space")] }
  composed = drawn_text(edit rng)
  for _ in unicode.nfc(composed).chars { changed.push_char(one_of(['’', 'E', '.', ' '], edit rng)) }
  expect not is_blamed(key, composed, in_pieces(changed, edit rng), habits)
  expect is_blamed(key, composed, in_pieces(changed.repeat(2), edit rng), habits)
}
