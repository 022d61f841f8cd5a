import ./belief { alt_gr_down, alt_tab, findings_in, found, found_with_phantom }
import ./profile { Profile }
import ./samples

pub fn cause(script: Str, habits: Profile = samples.plain()) -> Text {
  [only] = findings_in(script, habits) else panic("one finding")
  (Cause.all.first_where(it => it.explanation == only.details[0]) else panic("a cause")).name
}

test "a stuck modifier's cause is named" {
  expect cause("{alt_tab}; 20 focus held=none") == "release_lost_in_blur"
  expect cause("0 down LeftAlt; 10 down A held=none") == "release_lost"
  habits = Profile { ..samples.plain(), one_release_for: [:shift] }
  expect cause("0 down LeftShift; 5 down RightShift; 9 up RightShift", habits) == "release_shared"
}

test "the cause of a belief that the app showed is named" {
  expect cause("0 down LeftAlt; 9 up LeftAlt; 30 app holds Alt") == "release_ignored"
  expect cause("0 down S; 1 app shortcut Alt+S") == "unexplained"
  expect cause("0 down LeftAlt; 5 down S; 6 app shortcut S") == "press_ignored"
  expect cause("0 blur; 1 focus held=Alt; 5 down S; 6 app shortcut S") == "press_unseen"
  expect cause("{alt_tab}; 20 focus; 30 down S") == "no_evidence"
  expect cause("{alt_gr_down}; 9 down Q; 9 app shortcut Ctrl+AltGr+Q", samples.with_phantom())
    == "phantom_press"
  habits = Profile { ..samples.plain(), releases_hidden_by: [:meta] }
  expect cause("0 down LeftMeta; 1 down S; 9 up LeftMeta; 10 app holds S", habits)
    == "release_hidden"
}

test "a loss of focus that the key outlasted isn't the cause" {
  outlasted = "{alt_tab}; 20 focus held=Alt"
  expect cause("{outlasted}; 30 down A held=none") == "release_lost"
  expect found("{outlasted}; 30 blur; 40 focus held=none") == "5 stuck_modifier inferred [1, 4, 5]"
}

test "an unrecorded loss of focus isn't taken for a hidden release" {
  expect cause("0 down S; 1 focus; 2 app holds S") == "no_evidence"
}

test "a press that the app was sent isn't said never to have reached it" {
  missed = "900 down S; 901 app shortcut S"
  tap = "0 down LeftCtrl; 9 down LeftCtrl; 9 down AltGr; 20 up LeftCtrl; 20 up AltGr; {missed}"
  expect cause(tap, samples.with_phantom()) == "released_early"
  expect found_with_phantom(tap) == "5 missed_modifier shown [1, 4, 5, 6, 7]"

  away = "0 down LeftCtrl; 9 blur; 20 focus held=Ctrl; {missed}"
  expect cause(away) == "press_before_blur"
  expect found(away) == "4 missed_modifier shown [1, 2, 3, 4, 5]"
}

fn explanations(script: Str, habits: Profile) -> List<Text> {
  findings_in(script, habits).map(it => it.details[0])
}

test "a key that was lost in a blur keeps that cause after its twin is tapped" {
  habits = Profile { ..samples.plain(), one_release_for: [:shift] }
  name = each("Shift", "Ctrl")
  twin = each("", "0 down Right{name}")
  script =
    "0 down Left{name}; {twin}; 1 blur; 2 focus held=none; 3 down Right{name}; 4 up Right{name}"
  expect explanations(script, habits)
    == List.filled(2, Text(Cause.release_lost_in_blur.explanation))
}
