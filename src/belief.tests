import ./gestures
import ./samples

// Each finding as its line, its topic and certainty, and the lines that it marks.
fn found(script: Str, habits: Profile = samples.plain()) -> Text {
  events = samples.events(script, habits)
  all = findings_of(events, gestures.rebuild(events, habits), habits).sorted_by(it => it.at)
  all.map(it => "{it.at + 1} {it.topic} {it.certainty} {marked_lines(it)}").join("; ")
}

fn marked_lines(finding: Finding) -> List<Int> {
  var lines = finding.marks.map(mark => mark.at + 1).sorted()
  lines.dedup()
  lines
}

fn cause(script: Str, habits: Profile = samples.plain()) -> Text {
  events = samples.events(script, habits)
  [only] = findings_of(events, gestures.rebuild(events, habits), habits) else panic("one finding")
  (Cause.all.first_where(it => it.explanation == only.details[0]) else panic("a cause")).name
}

const alt_tab = "0 down LeftAlt; 10 blur"

test found {
  "0 down LeftAlt; 1 down A; 2 up A; 3 up LeftAlt" => ""
  "{alt_tab}; 20 focus held=none"                  => "3 stuck_modifier inferred [1, 2, 3]"
  "{alt_tab}; 20 focus held=Alt; 30 down A"        => ""
  "{alt_tab}; 20 up Alt"                           => ""
  "{alt_tab}; 20 up Alt; 30 focus"                 => "4 stuck_modifier inferred [1, 2, 3, 4]"
  "{alt_tab}; 20 focus held=none; 30 down A; 40 down S; 50 down LeftAlt" => "3 stuck_modifier inferred [1, 2, 3, 4, 6]"
  "{alt_tab}; 20 focus held=none; 30 blur; 40 focus; 50 down A held=none" => "3 stuck_modifier inferred [1, 2, 3, 6]"
  "0 down LeftAlt; 10 down A held=none"            => "2 stuck_modifier inferred [1, 2]"

  "{alt_tab}; 20 focus"                            => ""
  "{alt_tab}; 20 focus; 30 down A"                 => "3 stuck_modifier undecided [1, 2, 3, 4]"
  "{alt_tab}; 20 focus; 30 down A held=none"       => "4 stuck_modifier inferred [1, 2, 3, 4]"

  "0 blur; 10 focus held=Alt; 20 up LeftAlt held=none; 30 down A" => ""
  "0 blur; 10 focus held=Ctrl; 30 down S"          => "2 missed_modifier inferred [2, 3]"
}

test "a stuck modifier's cause is named" {
  expect cause("{alt_tab}; 20 focus held=none") == "release_lost_in_blur"
  expect cause("0 down LeftAlt; 10 down A held=none") == "release_lost"
  habits = Profile { ..samples.plain(), one_release_for: [:shift] }
  expect cause("0 down LeftShift; 5 down RightShift; 9 up RightShift", habits) == "release_shared"
}

const alt_gr = "0 down LeftCtrl; 0 down AltGr"

test "a phantom is only a finding once it's left behind" {
  habits = samples.with_phantom()
  expect found("{alt_gr}; 9 down Q; 20 up LeftCtrl; 20 up AltGr; 30 down A", habits) == ""
  expect found("{alt_gr}; 20 up AltGr", habits) == "3 stuck_modifier inferred [1, 3]"
}
