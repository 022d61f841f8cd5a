import ./gestures
import ./profile { Profile }
import ./samples

fn verdicts(script: Str) -> Text {
  habits = Profile {
    ..samples.plain(),
    repeats: :unflagged(500),
    echo_within_ms: 0,
    compose_lead_ms: 10,
    compose_tail_ms: 5,
  }

  judge_all(gestures.rebuild(samples.events(script, habits), habits)).map(it => it.name).join(" ")
}

const save = "0 down LeftCtrl; 10 down S"
const back = "0 compose start; 1 blur; 2 focus held=none"

test verdicts {
  "{save}; 11 app shortcut Ctrl+S"                              => "correct"
  "{save}; 20 up LeftCtrl; 30 up S; 31 app shortcut Ctrl+S"     => "correct"
  "{save}; 11 blur; 12 app shortcut Ctrl+S"                     => "correct"
  "0 down LeftShift; 0 down LeftCtrl; 5 down S; 6 app shortcut Shift+Ctrl+S" => "correct"
  "0 down LeftAlt; 50 up LeftAlt; 51 app shortcut Alt"          => "correct"
  "{save}; 11 app shortcut Ctrl+S; 510 down S; 511 app shortcut Ctrl+S" => "correct on_repeat"

  "{save}; 10 app shortcut Ctrl+S; 10 down S; 11 app shortcut Ctrl+S" => "correct doubled"
  "{save}; 11 app shortcut Ctrl+Alt+S"                          => "wrong_modifiers"
  "{save}; 11 app shortcut S"                                   => "wrong_modifiers"

  "0 app shortcut Ctrl+S"                                       => "unprompted"
  "{save}; 11 app shortcut Ctrl+V"                              => "unprompted"
  "0 down S; 5 up S; 90 down LeftCtrl; 91 app shortcut Ctrl+S"  => "unprompted"
  "{save}; 20 blur; 30 focus; 31 app shortcut Ctrl+S"           => "unprompted"

  "0 down LeftCtrl; 1 blur; 2 focus; 900 down S; 901 app shortcut Ctrl+S" => "unverified"
  "0 blur; 2 focus held=Ctrl; 9 down S; 10 app shortcut Ctrl+S" => "unverified"
  "0 blur; 2 focus held=Ctrl; 900 down S; 901 app shortcut Ctrl+S" => "correct"

  "0 compose start; 50 down Enter; 51 app shortcut Enter"       => "mid_composition"
  "0 down Enter; 50 compose start; 51 app shortcut Enter"       => "mid_composition"
  "0 compose start; 50 down Enter; 51 compose cancel; 52 app shortcut Enter" => "mid_composition"
  "0 compose start; 50 compose cancel; 55 down Enter; 56 app shortcut Enter" => "mid_composition"
  "0 compose start; 50 compose cancel; 56 down Enter; 57 app shortcut Enter" => "correct"
  "0 down LeftAlt; 9 down E; 10 app shortcut Alt+E; 11 compose start" => "mid_composition"
  "{back}; 900 down Enter; 901 compose cancel; 902 app shortcut Enter" => "mid_composition"
}

test "a shortcut is doubled though another comes between the two" {
  both = "11 app shortcut Ctrl+S; 11 app shortcut Ctrl+V"
  expect verdicts("{save}; {both}; 12 app shortcut Ctrl+S") == "correct unprompted doubled"
}

test "a shortcut of Ctrl and Shift alone may be pressed in either order" {
  expect verdicts("0 down LeftShift; 50 down LeftCtrl; 51 app shortcut Ctrl+Shift") == "correct"
}

test "the order in which modifiers are pressed or written never matters" {
  pressed = each("LeftCtrl; 1 down LeftAlt", "LeftAlt; 1 down LeftCtrl")
  (key, suffix) = each(("", ""), ("2 down S", "+S"))
  names = ["Ctrl+Alt{suffix}", "Alt+Ctrl{suffix}"]
  fired = "3 app shortcut {each(names)}; 4 app shortcut {each(names)}"
  expect verdicts("0 down {pressed}; {key}; {fired}") == "correct doubled"
}
