import ./profile { Repeats }
import ./samples

fn strokes_of(script: Str, habits: Profile) -> Text {
  strokes = gestures.rebuild(samples.events(script, habits), habits).strokes
  strokes.map(stroke => "{stroke.chord()} {stroke.kind}").join(", ")
}

fn strokes_with(repeats: Repeats, script: Str) -> Text {
  strokes_of(script, Profile { ..samples.plain(), repeats })
}

test strokes_with {
  :flagged, "0 down A; 500 down A repeat; 510 up A"             => "A fresh, A repeat"
  :flagged, "0 down A; 500 down A"                              => "A fresh, A fresh"
  :flagged, "0 down A repeat"                                   => "A repeat"
  :flagged, "0 down LeftCtrl; 1 down S"                         => "LeftCtrl fresh, Ctrl+S fresh"
  :flagged, "0 blur; 1 down A; 2 up A; 3 focus"                 => ""

  :unflagged(500), "0 down A; 500 down A; 510 up A; 511 down A" => "A fresh, A repeat, A fresh"
  :unflagged(500), "0 blur; 100 focus; 600 down A; 630 down A"  => "A unsure, A repeat"
  :unflagged(500), "0 blur; 100 focus; 601 down A"              => "A fresh"
  :unflagged(500), "0 down A; 1 blur; 900 focus; 910 down A"    => "A fresh, A unsure"
  :unflagged(500), "0 blur; 1 down A; 2 focus; 900 down A"      => "A repeat"
  :unflagged(500), "0 blur; 1 focus; 2 up A; 3 down A"          => "A fresh"

  :paired(1), "0 down A; 500 up A; 501 down A"                  => "A fresh, A repeat"
  :paired(1), "0 down A; 500 up A; 502 down A"                  => "A fresh, A fresh"
  :paired(1), "0 down A; 500 up A; 500 down S"                  => "A fresh, S fresh"
  :paired(1), "0 blur; 9 focus; 20 up A; 20 down A"             => "A repeat"
  :paired(1), "0 down A; 500 down A"                            => "A fresh, A repeat"
}

test "a key whose release may be hidden isn't fresh while it goes on repeating" {
  habits = Profile { ..samples.plain(), repeats: :unflagged(500), releases_hidden_by: [:meta] }
  expect strokes_of("0 down LeftMeta; 900 down S; 1400 down S; 2000 down S", habits)
    == "LeftMeta fresh, Meta+S fresh, Meta+S unsure, Meta+S fresh"
}

fn kinds_with_stand_in(repeats: Repeats, script: Str) -> Text {
  habits = Profile { ..samples.with_stand_in(), repeats }
  gestures.rebuild(samples.events(script, habits), habits).strokes.map(it => it.kind.name).join(" ")
}

test kinds_with_stand_in {
  :unflagged(500), "0 down Process; 500 down Process; 1000 down Process" => "fresh unsure unsure"
  :unflagged(500), "0 down Process; 400 up A; 501 down Process"          => "fresh fresh"
  :unflagged(500), "0 down Process; 9 up Process; 20 down Process"       => "fresh fresh"
  :flagged, "0 down Process; 9 down Process repeat; 20 down Process"     => "fresh repeat fresh"
}

const last_key = `0 compose start; 900 down Process; 901 compose commit "e"`

// A key that's held may show as a stand-in at one moment, and as itself at the next.
test kinds_with_stand_in {
  :unflagged(500), "{last_key}; 1400 down Enter; 1430 down Enter"   => "fresh unsure repeat"
  :unflagged(500), "{last_key}; 1401 down Enter"                    => "fresh fresh"
  :unflagged(500), "{last_key}; 950 up Enter; 990 down Enter"       => "fresh fresh"
  :unflagged(500), "{last_key}; 950 down LeftShift"                 => "fresh fresh"
  :unflagged(500), "0 down Process; 1 compose start; 50 down Enter" => "fresh fresh"
  :flagged, "{last_key}; 950 down Enter"                            => "fresh fresh"
  :paired(1), "0 down Process; 500 up A; 501 down Process"          => "fresh unsure"
  :paired(1), "0 down Process; 500 up A; 502 down Process"          => "fresh fresh"
}

test "a key is only a stand-in if the profile says so" {
  expect strokes_with(:unflagged(500), "0 down Process; 9 up A; 900 down Process")
    == "Process fresh, Process repeat"
}

test "an echo isn't a stroke" {
  habits = Profile { ..samples.plain(), echo_within_ms: 3 }
  expect strokes_of("0 down A; 3 down A", habits) == "A fresh"
  expect strokes_of("0 down A; 4 down A", habits) == "A fresh, A fresh"
  expect strokes_of("0 down A; 1 up A; 2 down A", habits) == "A fresh, A fresh"
}

test "a stand-in's paired repeat isn't an echo, however soon it comes" {
  habits = Profile { ..samples.with_stand_in(), repeats: :paired(1), echo_within_ms: 3 }
  expect strokes_of("0 down Process; 0 up A; 1 down Process", habits)
    == "Process fresh, Process unsure"
  expect strokes_of("0 down Process; 0 up A; 2 down Process", habits) == "Process fresh"
  expect strokes_of("0 down S; 0 up A; 1 down S", habits) == "S fresh"
}

test "a second stand-in with no release between is an echo, whichever key it really was" {
  habits = Profile { ..samples.with_stand_in(), repeats: :paired(1), echo_within_ms: 3 }
  expect strokes_of("0 down Process; 500 up S; 500 down Process; 500 down Process", habits)
    == "Process fresh, Process unsure"
}

test "a list from before the press shows that a release was lost" {
  habits = Profile { ..samples.plain(), repeats: :paired(1), held_is_from: :before }
  expect strokes_of("0 down LeftAlt held=none; 900 down LeftAlt held=none", habits)
    == "LeftAlt fresh, LeftAlt fresh"
}

test "a list from before a repeat of AltGr may call it Ctrl+Alt" {
  habits = Profile { ..samples.with_phantom(), repeats: :unflagged(500), held_is_from: :before }
  press = "0 down LeftCtrl held=none; 0 down AltGr held=Ctrl"
  expect strokes_of(
    "{press}; 500 down LeftCtrl held=Ctrl+Alt; 500 down AltGr held=Ctrl+Alt",
    habits,
  ) == "AltGr fresh, AltGr repeat"
}

test "a phantom press isn't a stroke, but a real press of the same key is" {
  habits = samples.with_phantom()
  expect strokes_of("0 down LeftCtrl; 1 down AltGr; 9 down Q", habits)
    == "AltGr fresh, AltGr+Q fresh"
  expect strokes_of("0 down LeftCtrl; 2 down AltGr", habits) == "LeftCtrl fresh, Ctrl+AltGr fresh"
  expect strokes_of("0 down AltGr; 5 down LeftCtrl; 5 up AltGr", habits)
    == "AltGr fresh, AltGr+LeftCtrl fresh"
}
