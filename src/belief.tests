import random
import ./findings { key_of }
import ./gestures
import ./samples { one_of }
import ./causes { cause }

pub fn findings_in(script: Str, habits: Profile) -> List<Finding> {
  events = samples.events(script, habits)
  rebuilt = gestures.rebuild(events, habits)
  checked = characters.check_all(events, rebuilt, habits)
  findings_of(events, rebuilt, checked, habits).sorted_by(it => it.at)
}

// Each finding as its line, its topic and certainty, and the lines that it marks.
pub fn found(script: Str, habits: Profile = samples.plain()) -> Text {
  findings_in(script, habits)
    .map(it => "{it.at + 1} {it.topic} {it.certainty} {marked_lines(it)}")
    .join("; ")
}

fn marked_lines(finding: Finding) -> List<Int> {
  var lines = finding.marks.map(mark => mark.at + 1).sorted()
  lines.dedup()
  lines
}

pub const alt_tab = "0 down LeftAlt; 10 blur"
pub const lost_alt = "0 down LeftAlt; 0 blur; 0 focus held=none"

test found {
  "0 down LeftAlt; 1 down A; 2 up A; 3 up LeftAlt" => ""
  "{alt_tab}; 20 focus held=none"                  => "3 stuck_modifier inferred [1, 2, 3]"
  "{alt_tab}; 20 focus held=Alt; 30 down A"        => ""
  "{alt_tab}; 20 up Alt"                           => ""
  "{alt_tab}; 20 up Alt; 30 focus"                 => "4 stuck_modifier inferred [1, 2, 3, 4]"
  "{alt_tab}; 20 focus held=none; 30 down A; 40 down S; 50 down LeftAlt" => "3 stuck_modifier inferred [1, 2, 3, 4, 6]"
  "{alt_tab}; 20 focus held=none; 30 blur; 40 focus; 50 down A held=none" => "3 stuck_modifier inferred [1, 2, 3, 6]"
  "0 down LeftAlt; 10 down A held=none"            => "2 stuck_modifier inferred [1, 2]"

  "{alt_tab}; 20 focus"                            => ""
  "{alt_tab}; 20 focus; 30 down A"                 => "3 stuck_modifier undecided [1, 2, 3, 4]"
  "{alt_tab}; 20 focus; 30 down A held=none"       => "4 stuck_modifier inferred [1, 2, 3, 4]"

  "0 blur; 10 focus held=Alt; 20 up LeftAlt held=none; 30 down A" => ""
  "0 blur; 10 focus held=Ctrl; 30 down S"          => "2 missed_modifier inferred [2, 3]"
}

pub const alt_gr_down = "0 down LeftCtrl; 0 down AltGr"

test "a phantom is only a finding once it's left behind" {
  habits = samples.with_phantom()
  expect found("{alt_gr_down}; 9 down Q; 20 up LeftCtrl; 20 up AltGr; 30 down A", habits) == ""
  expect found("{alt_gr_down}; 20 up AltGr", habits) == "3 stuck_modifier inferred [1, 3]"
}

const back = "{alt_tab}; 20 focus held=none; 30 down S"

// What the app did shows its belief, or corrects the guess.
test found {
  "{back}; 31 app shortcut Alt+S"                                  => "3 stuck_modifier shown [1, 2, 3, 4, 5]"
  "{back}; 31 app holds Alt"                                       => "3 stuck_modifier shown [1, 2, 3, 4, 5]"
  `0 down LeftAlt; 10 blur; 20 focus held=none; 30 down S; 31 app text "s"` => ""
  `0 down LeftShift; 10 blur; 20 focus held=none; 30 down S; 31 app text "S"` => "3 stuck_modifier inferred [1, 2, 3, 4]"
  "{back}; 31 app holds none"                                      => ""
  "{alt_tab}; 11 app holds none; 20 focus held=none; 30 down S"    => ""
  "{back}; 40 blur; 41 app holds none"                             => "3 stuck_modifier inferred [1, 2, 3, 4, 6]"
  "{back}; 31 app shortcut Alt+S; 40 app holds none"               => "3 stuck_modifier shown [1, 2, 3, 4, 5, 6]"
  "{alt_tab}; 20 focus; 30 down S; 31 app shortcut Alt+S"          => "3 stuck_modifier undecided [1, 2, 3, 4, 5]"

  "0 down LeftAlt; 9 up LeftAlt; 30 down S; 31 app shortcut Alt+S" => "3 stuck_modifier shown [2, 3, 4]"
  "0 down LeftAlt; 9 down S; 20 up LeftAlt; 30 up S; 31 app shortcut Alt+S; 40 down A" => ""
  "0 down S; 9 up S; 20 down LeftAlt; 21 app shortcut Alt+S"       => ""
  `0 down LeftCtrl; 9 down V; 10 app text "pasted"; 20 down V`     => ""

  "0 blur; 10 focus held=Ctrl; 30 down S; 31 app shortcut Ctrl+S; 40 up Ctrl; 50 down A" => ""
  "0 blur; 10 focus held=Ctrl; 30 down S; 31 app shortcut S"       => "2 missed_modifier shown [2, 3, 4]"

  "0 down A; 1 app holds A; 9 up A; 10 app holds none"             => ""
  "0 down A; 9 up A; 10 app holds A"                               => "3 stuck_key shown [2, 3]"
  "0 down A; 1 app holds A; 2 blur; 3 focus; 4 app holds A"        => "4 stuck_key undecided [1, 3, 4, 5]"
  "0 down A; 2 blur; 3 focus; 4 down S"                            => ""
}

test "a stuck Ctrl stays stuck through the text that it pastes" {
  script = `0 down LeftCtrl; 9 down V held=none; 10 app shortcut Ctrl+V; 11 app text "pasted"`
  [finding] = findings_in(script, samples.plain()) else panic("one finding")
  expect finding.details[1]
    == "Meanwhile 1 key was pressed and 1 shortcut fired. It lasted to the end of the recording."
}

// What each finding counts.
fn counts(script: Str, habits: Profile = samples.plain()) -> Text {
  findings_in(script, habits)
    .map(it => Text(it.details[1].trim_prefix("Meanwhile ").cut('.').0))
    .join("; ")
}

// The press whose shortcut reveals a belief counts once, unless it's a repeat or a modifier.
test counts {
  "0 down S; 1 app shortcut Alt+S"                       => "1 key was pressed and 1 shortcut fired"
  "0 down Alt; 1 down S; 2 app shortcut S"               => "1 key was pressed and 1 shortcut fired"
  "0 focus; 1 down S; 2 app shortcut Alt+S"              => "1 key was pressed and 1 shortcut fired"
  "0 down S; 1 app shortcut Alt+S; 2 app shortcut Alt+S" => "1 key was pressed and 2 shortcuts fired"
  "0 down S repeat; 1 app shortcut Alt+S"                => "0 keys were pressed and 1 shortcut fired"
  "0 down Alt; 1 app shortcut Ctrl+Alt"                  => "0 keys were pressed and 1 shortcut fired"
}

pub fn found_with_phantom(script: Str) -> Text { found(script, samples.with_phantom()) }

test "an app that holds a stand-in is undecided" {
  script = "0 down Process; 9 up A; 10 app holds Process"
  expect found(script, samples.with_stand_in()) == "3 stuck_key undecided [1, 3]"
  expect cause(script, samples.with_stand_in()) == "no_evidence"
}

fn found_with_pairs(script: Str) -> Text {
  found(script, Profile { ..samples.with_stand_in(), repeats: :paired(1) })
}

// A list in the middle of a paired repeat says nothing about that key alone.
test found_with_pairs {
  "0 down A; 500 up A; 500 app holds A; 501 down A"                     => ""
  "0 down A; 500 up A; 500 app holds none; 501 down A"                  => ""
  "0 down LeftAlt; 500 up LeftAlt; 500 app holds Alt; 501 down LeftAlt" => ""
  "0 down Process; 500 up A; 500 app holds A; 501 down Process"         => ""

  "0 down A; 500 up A; 500 app holds A; 502 down A"                     => "3 stuck_key shown [2, 3, 4]"
  "0 down A; 500 up A; 500 app holds A; 501 down S"                     => "3 stuck_key shown [2, 3, 4]"
  "0 down A; 500 up A; 500 app holds S; 501 down A"                     => "3 stuck_key shown [3]"
  "0 down Alt; 500 up Alt; 500 app holds Alt; 501 down Process"         => "3 stuck_modifier shown [2, 3, 4]"
  "0 down A; 500 up A; 500 down A; 510 up A; 510 app holds A"           => "5 stuck_key shown [4, 5]"
}

fn found_with_stand_in(script: Str) -> Text { found(script, samples.with_stand_in()) }

const rolled = "0 down Process; 1 down Process; 2 up A"

// A key that a stand-in may have been isn't stuck, until a release rules that out.
test found_with_stand_in {
  "0 down Process; 1 app holds A"                   => "2 stuck_key undecided [2]"
  "{rolled}; 3 app holds S"                         => "4 stuck_key undecided [4]"
  "0 down S; 1 down Process; 2 up S; 3 app holds A" => "4 stuck_key undecided [4]"

  "{rolled}; 3 app holds A"                         => "4 stuck_key shown [4]"
  "{rolled}; 3 up S; 4 app holds Q"                 => "5 stuck_key shown [5]"
  "0 down Process; 1 up Process; 2 app holds A"     => "3 stuck_key shown [3]"
  "0 down Process; 1 app holds Alt"                 => "2 stuck_modifier shown [2]"
}

test "a press that may be a repeat isn't counted as certain" {
  habits = Profile { ..samples.with_stand_in(), repeats: :unflagged(500) }
  held = "900 down Process; 1400 down Process; 1430 down Process"
  expect counts("{lost_alt}; {held}", habits) == "1 to 3 keys were pressed"
  expect counts("{lost_alt}; 30 down S; 31 app shortcut Alt+S", habits)
    == "up to 1 key was pressed and 1 shortcut fired"
}

test "an ordinary key that the app drops early isn't a missed modifier" {
  expect found("0 down A; 1 app holds A; 5 app holds none") == ""
}

test "a modifier that the app goes on missing is one finding, however often it repeats" {
  ignored = "down LeftCtrl repeat; 900 app holds none"
  script = "0 blur; 1 focus held=Ctrl; 1 app holds none; 900 {ignored}; 900 {ignored}"
  expect found(script) == "2 missed_modifier shown [2, 3]"
}

test "a modifier isn't missed once it may be up" {
  expect found("0 blur; 10 focus held=Alt; {each("20 up LeftAlt", "20 blur; 25 focus")}; 30 down A")
    == ""
}

pub const us = "0 layout us; 0 capslock off"
const lost_shift = "0 down LeftShift; 1 blur; 2 focus held=none; 2 capslock off"
const small = `9 down A; 9 app text "a"`
const capital = `9 down A; 9 app text "A"`

fn found_with_layout(script: Str) -> Text { found("{us}; {script}", samples.with_us_layout()) }

// A text starts, bears out, ends or drops a finding. The script begins on line 3.
test found_with_layout {
  capital                                       => "3 stuck_modifier shown [3, 4]"
  "0 down LeftShift; {small}"                   => "4 missed_modifier shown [3, 4, 5]"
  "0 focus; 0 capslock off; {capital}"          => "5 stuck_modifier undecided [3, 5, 6]"
  "{lost_shift}; {capital}"                     => "5 stuck_modifier shown [3, 4, 5, 7, 8]"
  "{capital}; {small}"                          => "3 stuck_modifier shown [3, 4, 6]"
  "{lost_shift}; {small}"                       => ""
  "0 blur; 1 focus held=Shift; 1 capslock off; {capital}" => ""

  // It says nothing of a modifier that its key ignores, nor of any if it has no reading.
  lost_shift + `; 9 down Space; 9 app text " "` => "5 stuck_modifier inferred [3, 4, 5, 7]"
  lost_shift + `; 9 down A; 9 app text "an"`    => "5 stuck_modifier inferred [3, 4, 5, 7]"
  lost_alt + `; 9 down A; 9 app text "an"`      => ""
}

fn counts_with_layout(script: Str) -> Text { counts("{us}; {script}", samples.with_us_layout()) }

test counts_with_layout {
  capital                                         => "1 key was pressed and 1 character mistyped"
  "{capital}; {capital}; 9 down S; 9 app shortcut Shift+S" => "3 keys were pressed, 1 shortcut fired and 2 characters mistyped"
  "0 focus; 0 capslock off; {capital}"            => "1 key was pressed"
  `0 focus; 1 up AltGr; 9 down S; 9 app text "§"` => "1 key was pressed and 1 character mistyped; 1 key was pressed and 1 character mistyped"
}

const typing: List<Text> = [
  "down A",
  "down Q",
  "up A",
  `app text "a"`,
  `app text "A"`,
  `app text "q"`,
  `app text "@"`,
  "compose start",
  `compose commit "é"`,
]

test "a modifier that the app lists wrongly is one finding, whatever it types after" (seed: u32) {
  var rng = random.new(seed)
  name = each("Ctrl", "Shift", "AltGr")
  (fault, listing) = each(
    ("0 down {name}; 1 blur; 2 focus held=none", "app holds {name}"),
    ("0 down {name}; 1 blur; 2 focus", "app holds {name}"),
    ("0 down A; 1 blur; 2 focus held={name}", "app holds none"),
  )

  // The first list may come between a key and its text.
  var lines: List<Text> = [each("layout us", "layout other"), "capslock off", "down A"]
  lines.insert(2 + rng.below(2), listing)
  for _ in 0..rng.below(30) {
    lines.push(if rng.below(4) == 0 { listing } else { one_of(typing, edit rng) })
  }

  var habits = samples.with_us_layout()
  habits.keys["Shift"] = :modifier(:shift, :either)
  about = findings_in("{fault}; 9 {lines.join("; 9 ")}", habits).filter(it => key_of(it) == name)
  expect about.map(it => it.at + 1) == [3]
  expect about[0].details[1].ends_with("It lasted to the end of the recording.")
}

const typed_a = `40 down A; 41 app text "a"`

// Text still ends a finding that only a shortcut has shown, and all else ends one that's listed.
test found {
  "{back}; 31 app shortcut Alt+S; {typed_a}"                             => "3 stuck_modifier shown [1, 2, 3, 4, 5, 7]"
  "{back}; 31 app shortcut Alt+S; 32 app holds Alt; {typed_a}"           => "3 stuck_modifier shown [1, 2, 3, 4, 5]"
  "{back}; 31 app shortcut Alt+S; 32 focus; 33 app holds Alt; {typed_a}" => "3 stuck_modifier shown [1, 2, 3, 4, 5]"
  "{back}; 31 app holds Alt; {typed_a}; 50 app holds none"               => "3 stuck_modifier shown [1, 2, 3, 4, 5, 8]"
  "{back}; 31 app holds Alt; {typed_a}; 50 app shortcut A"               => "3 stuck_modifier shown [1, 2, 3, 4, 5, 8]"
  "{back}; 31 app holds Alt; {typed_a}; 50 down LeftAlt"                 => "3 stuck_modifier shown [1, 2, 3, 4, 5, 8]"
}

const meanwhile: List<Text> = [
  "down LeftShift",
  "up LeftShift",
  "up A",
  "compose start",
  `compose update "e"`,
  `compose commit "é"`,
  "compose cancel",
]

test "any text clears a guess at a stuck modifier, if it's of a new key that fired nothing" (
  seed: u32,
) {
  var rng = random.new(seed)
  name = each("Ctrl", "Alt", "Meta")
  (key, shortcut) =
    each(("down A", ""), ("down Process", ""), ("", ""), ("down A", "app shortcut S"))
  var lines = List.filled_by(rng.below(8), _ => one_of(meanwhile, edit rng))
  place = rng.below(lines.size + 1)
  lines.insert(place, key)
  lines.insert(place + 1 + rng.below(lines.size - place), shortcut)
  lines.push(`app text "é"`)
  later = lines.filter(line => line != "").map(line => "9 {line}").join("; ")
  is_cleared = key != "" and shortcut == ""
  findings = found_with_stand_in("0 down E; 0 down Left{name}; 1 blur; 2 focus held=none; {later}")
  expect if is_cleared { findings == "" } else { findings.starts_with("4 stuck_modifier inferred") }
}

const late_text = `50 down LeftShift; 51 app text "s"`

// A late text clears just what it would have if it had come at once.
test found {
  "{back}; {late_text}"                                   => ""
  "{back}; 40 app holds Alt; {late_text}"                 => "3 stuck_modifier shown [1, 2, 3, 4, 5]"
  "{back}; 31 app shortcut Alt+S; 40 down A; {late_text}" => "3 stuck_modifier shown [1, 2, 3, 4, 5, 8]"
  "{back}; 40 focus held=none; {late_text}"               => "3 stuck_modifier inferred [1, 2, 3, 4]"
  "0 down S; 1 down LeftAlt; 2 down LeftShift held=Shift; {late_text}" => "3 stuck_modifier inferred [2, 3]"
}

test "a halfway list doesn't keep a late text from clearing Alt" {
  halfway = "40 down LeftCtrl; 40 app holds Ctrl+Alt; 40 down AltGr"
  expect found_with_phantom("{back}; {halfway}; {late_text}") == ""
}

const composed_unsure =
  alt_tab + `; 20 focus; 30 compose start; 30 down A; 31 compose commit "é"; ` + `31 app text "é"`

// Composed text clears a modifier that's unknown, but never makes it missed.
test found {
  composed_unsure                                        => ""
  "{composed_unsure}; 40 down S held=none"               => ""
  "{composed_unsure}; 40 down S held=Alt"                => ""
  "{composed_unsure}; 35 app holds none; 40 down S held=Alt" => "9 missed_modifier inferred [1, 2, 3, 9]"
  "{composed_unsure}; 35 up LeftAlt; 40 down S held=Alt" => "9 missed_modifier inferred [9]"
  "{alt_tab}; 20 focus; {typed_a}; 50 down S held=Alt"   => "6 missed_modifier inferred [1, 2, 3, 6]"
}
