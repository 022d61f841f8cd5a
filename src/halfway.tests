// Puts lines between the two halves of AltGr's presses and releases, and sees what changes.
import random
import ./analysis
import ./belief { found, found_with_phantom }
import ./findings { key_of }
import ./profile { Profile }
import ./samples { one_of }

// The findings about these keys, in full. They name each event by its place in `lines`, where a
// blank holds the place of a line that's left out.
fn findings_about(names: Str, lines: [Text]) -> List<Text> {
  habits = samples.with_phantom()
  analyzed = analysis.analyze(samples.events(lines.join(";"), habits), habits)
  var about = List<Text>()
  for finding in analyzed.findings {
    if not names.words().has(key_of(finding)) { continue }
    start = analyzed.events[finding.at].line
    marks = finding.marks.map(mark => (analyzed.events[mark.at].line, mark.note))
    about.push("{start} {finding.certainty} {finding.summary} {finding.details} {marks}")
  }

  about.sorted()
}

// These come in any order, so the app has real faults for a halfway line to hide.
const steps: List<Text> = [
  "down AltGr",
  "down AltGr held=Ctrl+AltGr",
  "down AltGr held=Ctrl+Alt",
  "down AltGr repeat",
  "up AltGr",
  "up AltGr held=none",
  "down RightCtrl",
  "up RightCtrl",
  "down LeftAlt",
  "up LeftAlt",
  "down LeftShift",
  "up LeftShift",
  "down S",
  "down S held=none",
  "up S",
  "blur",
  "focus",
  "focus held=none",
  "focus held=Ctrl",
  "focus held=Ctrl+Alt",
  `app text "s"`,
  "app shortcut S",
  "app shortcut Ctrl+S",
  "app shortcut Ctrl+Alt+S",
  "app holds none",
  "app holds Alt",
  "app holds Ctrl+Alt",
  "app holds Ctrl+AltGr+S",
]

type Place = nowhere | ahead | halfway

data Session { size: u8, seed: u32 }

// Most of AltGr's events have their phantom, and with it a drawn `app holds` line in this place.
fn Session.lines(self, place: Place) -> List<Text> {
  var lines = List<Text>(), rng = random.new(@seed)
  for index in 0..Int(@size) {
    time = 100 * index
    step = one_of(steps, edit rng)
    if step.words().has("AltGr") and rng.below(5) > 0 {
      held = "Ctrl Alt AltGr Shift S".words().filter(_ => rng.below(2) == 0)
      log = "{time} app holds {if held.is_empty() { "none" } else { held.join("+") }}"
      lines.push(if place == :ahead { "" } else { "{time} {step.cut(' ').0} LeftCtrl" })
      lines.push(if place == :nowhere { "" } else { log })
      lines.push(if place == :ahead { "{time} {step.cut(' ').0} LeftCtrl" } else { "" })
    }

    lines.push("{time} {step}")
  }

  lines
}

test "a halfway list changes no finding about Ctrl, Alt or AltGr" (session: Session) {
  expect findings_about("Ctrl Alt AltGr", session.lines(:halfway))
    == findings_about("Ctrl Alt AltGr", session.lines(:nowhere))
}

test "a halfway list says as much about other keys as any list" (session: Session) {
  expect findings_about("Shift S", session.lines(:halfway))
    == findings_about("Shift S", session.lines(:ahead))
}

const other_lines: List<Text> = [
  "compose start",
  `compose update "´"`,
  `compose commit "é"`,
  "compose cancel",
  `app text "é"`,
  "app shortcut Ctrl+S",
  "app holds none",
  "app holds Ctrl+Alt+AltGr",
  "focus",
  "blur; 0 focus",
]

test "no kind of line gets the app blamed by coming halfway" {
  var lines: List<Text> = [
    "0 down LeftCtrl",
    "",
    "0 down AltGr",
    "0 down LeftCtrl repeat",
    "",
    "0 down AltGr repeat",
    "0 down Q",
    "0 up Q",
    "0 up LeftCtrl",
    "",
    "0 up AltGr",
    "0 down A",
  ]

  lines[each(1, 4, 9)] = "0 {each(other_lines)}; 0 {each(other_lines)}"
  expect findings_about("Ctrl Alt AltGr", lines) == []
}

test "a system that lists the phantom halfway doesn't make it a real key" {
  lines: List<Text> = [
    each("", "0 blur"),
    "0 down LeftCtrl; 0 focus held=Ctrl; 0 down AltGr; 9 up LeftCtrl; 9 up AltGr; 20 down A",
  ]

  expect findings_about("Ctrl Alt AltGr", lines) == []
}

// Halfway lines excuse no other key, and no phantom that's left behind.
test found_with_phantom {
  "0 down LeftCtrl; 0 app holds Ctrl+Shift; 0 down AltGr"             => "2 stuck_modifier shown [2]"
  "0 down LeftShift; 0 down LeftCtrl; 0 app holds Ctrl; 0 down AltGr" => "3 missed_modifier shown [1, 3]"
  "0 down LeftCtrl; 0 app holds Ctrl; 0 down AltGr; 20 up AltGr"      => "4 stuck_modifier inferred [1, 4]"
}

test "a halfway list is silent on the keys of the profile's own phantom" {
  phantom = profile.Phantom { key: :modifier(:shift, :left), before: :ordinary("Q"), within_ms: 1 }
  habits = Profile { ..samples.plain(), phantom }
  press = "0 down LeftShift; 0 app holds Shift+Q; 0 down Q"
  expect found("{press}; 9 up LeftShift; 9 app holds Shift+Q; 9 up Q", habits) == ""
  expect found("0 down LeftShift; 0 app holds {each("Ctrl", "Alt", "AltGr")}; 0 down Q", habits)
    == "2 stuck_modifier shown [2, 3]"
}
