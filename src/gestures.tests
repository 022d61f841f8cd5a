import ./profile { Repeats }
import ./samples

fn strokes_of(script: Str, habits: Profile) -> Text {
  strokes = rebuild(samples.events(script, habits), habits).strokes
  strokes.map(stroke => "{stroke.chord()} {stroke.kind}").join(", ")
}

fn strokes_with(repeats: Repeats, script: Str) -> Text {
  strokes_of(script, Profile { ..samples.plain(), repeats })
}

test strokes_with {
  :flagged, "0 down A; 500 down A repeat; 510 up A"             => "A fresh, A repeat"
  :flagged, "0 down A; 500 down A"                              => "A fresh, A fresh"
  :flagged, "0 down A repeat"                                   => "A repeat"
  :flagged, "0 down LeftCtrl; 1 down S"                         => "LeftCtrl fresh, Ctrl+S fresh"
  :flagged, "0 blur; 1 down A; 2 up A; 3 focus"                 => ""

  :unflagged(500), "0 down A; 500 down A; 510 up A; 511 down A" => "A fresh, A repeat, A fresh"
  :unflagged(500), "0 blur; 100 focus; 600 down A; 630 down A"  => "A unsure, A repeat"
  :unflagged(500), "0 blur; 100 focus; 601 down A"              => "A fresh"
  :unflagged(500), "0 down A; 1 blur; 900 focus; 910 down A"    => "A fresh, A unsure"
  :unflagged(500), "0 blur; 1 down A; 2 focus; 900 down A"      => "A repeat"
  :unflagged(500), "0 blur; 1 focus; 2 up A; 3 down A"          => "A fresh"

  :paired(1), "0 down A; 500 up A; 501 down A"                  => "A fresh, A repeat"
  :paired(1), "0 down A; 500 up A; 502 down A"                  => "A fresh, A fresh"
  :paired(1), "0 down A; 500 up A; 500 down S"                  => "A fresh, S fresh"
  :paired(1), "0 blur; 9 focus; 20 up A; 20 down A"             => "A repeat"
  :paired(1), "0 down A; 500 down A"                            => "A fresh, A repeat"
}

test "a key whose release may be hidden isn't fresh while it goes on repeating" {
  habits = Profile { ..samples.plain(), repeats: :unflagged(500), releases_hidden_by: [:meta] }
  expect strokes_of("0 down LeftMeta; 900 down S; 1400 down S; 2000 down S", habits)
    == "LeftMeta fresh, Meta+S fresh, Meta+S unsure, Meta+S fresh"
}

fn kinds_with_stand_in(repeats: Repeats, script: Str) -> Text {
  habits = Profile { ..samples.with_stand_in(), repeats }
  rebuild(samples.events(script, habits), habits).strokes.map(it => it.kind.name).join(" ")
}

test kinds_with_stand_in {
  :unflagged(500), "0 down Process; 500 down Process; 1000 down Process" => "fresh unsure unsure"
  :unflagged(500), "0 down Process; 400 up A; 501 down Process"          => "fresh fresh"
  :unflagged(500), "0 down Process; 9 up Process; 20 down Process"       => "fresh fresh"
  :flagged, "0 down Process; 9 down Process repeat; 20 down Process"     => "fresh repeat fresh"
}

const last_key = `0 compose start; 900 down Process; 901 compose commit "e"`

// A key that's held may show as a stand-in at one moment, and as itself at the next.
test kinds_with_stand_in {
  :unflagged(500), "{last_key}; 1400 down Enter; 1430 down Enter"   => "fresh unsure repeat"
  :unflagged(500), "{last_key}; 1401 down Enter"                    => "fresh fresh"
  :unflagged(500), "{last_key}; 950 up Enter; 990 down Enter"       => "fresh fresh"
  :unflagged(500), "{last_key}; 950 down LeftShift"                 => "fresh fresh"
  :unflagged(500), "0 down Process; 1 compose start; 50 down Enter" => "fresh fresh"
  :flagged, "{last_key}; 950 down Enter"                            => "fresh fresh"
  :paired(1), "0 down Process; 500 up A; 501 down Process"          => "fresh unsure"
  :paired(1), "0 down Process; 500 up A; 502 down Process"          => "fresh fresh"
}

test "a key is only a stand-in if the profile says so" {
  expect strokes_with(:unflagged(500), "0 down Process; 9 up A; 900 down Process")
    == "Process fresh, Process repeat"
}

test "an echo isn't a stroke" {
  habits = Profile { ..samples.plain(), echo_within_ms: 3 }
  expect strokes_of("0 down A; 3 down A", habits) == "A fresh"
  expect strokes_of("0 down A; 4 down A", habits) == "A fresh, A fresh"
  expect strokes_of("0 down A; 1 up A; 2 down A", habits) == "A fresh, A fresh"
}

test "a stand-in's paired repeat isn't an echo, however soon it comes" {
  habits = Profile { ..samples.with_stand_in(), repeats: :paired(1), echo_within_ms: 3 }
  expect strokes_of("0 down Process; 0 up A; 1 down Process", habits)
    == "Process fresh, Process unsure"
  expect strokes_of("0 down Process; 0 up A; 2 down Process", habits) == "Process fresh"
  expect strokes_of("0 down S; 0 up A; 1 down S", habits) == "S fresh"
}

test "a second stand-in with no release between is an echo, whichever key it really was" {
  habits = Profile { ..samples.with_stand_in(), repeats: :paired(1), echo_within_ms: 3 }
  expect strokes_of("0 down Process; 500 up S; 500 down Process; 500 down Process", habits)
    == "Process fresh, Process unsure"
}

test "a list from before the press shows that a release was lost" {
  habits = Profile { ..samples.plain(), repeats: :paired(1), held_is_from: :before }
  expect strokes_of("0 down LeftAlt held=none; 900 down LeftAlt held=none", habits)
    == "LeftAlt fresh, LeftAlt fresh"
}

test "a list from before a repeat of AltGr may call it Ctrl+Alt" {
  habits = Profile { ..samples.with_phantom(), repeats: :unflagged(500), held_is_from: :before }
  press = "0 down LeftCtrl held=none; 0 down AltGr held=Ctrl"
  expect strokes_of(
    "{press}; 500 down LeftCtrl held=Ctrl+Alt; 500 down AltGr held=Ctrl+Alt",
    habits,
  ) == "AltGr fresh, AltGr repeat"
}

test "a phantom press isn't a stroke, but a real press of the same key is" {
  habits = samples.with_phantom()
  expect strokes_of("0 down LeftCtrl; 1 down AltGr; 9 down Q", habits)
    == "AltGr fresh, AltGr+Q fresh"
  expect strokes_of("0 down LeftCtrl; 2 down AltGr", habits) == "LeftCtrl fresh, Ctrl+AltGr fresh"
  expect strokes_of("0 down AltGr; 5 down LeftCtrl; 5 up AltGr", habits)
    == "AltGr fresh, AltGr+LeftCtrl fresh"
}

fn consumed_keys(script: Str) -> Text {
  habits = Profile { ..samples.plain(), compose_lead_ms: 10, compose_tail_ms: 5 }
  rebuilt = rebuild(samples.events(script, habits), habits)
  rebuilt.compositions
    .map(composition => composition.strokes.map(it => "{rebuilt.strokes[it].key}").join(" "))
    .join(" / ")
}

test consumed_keys {
  `0 compose start; 50 down E; 51 compose commit "e"; 99 down A`     => "E"
  `0 down Quote; 10 compose start; 50 down E`                        => "Quote E"
  `0 down Quote; 11 compose start; 50 down E`                        => "E"
  `0 down Quote; 1 down LeftShift; 2 compose start`                  => "Quote"
  `0 compose start; 50 compose commit "e"; 55 down Enter; 55 down A` => "Enter"
  `0 compose start; 50 compose commit "e"; 56 down Enter`            => ""
  `0 compose start; 50 compose cancel; 51 down Q`                    => "Q"
  `0 down A; 1 compose cancel; 2 down Q`                             => ""
  `0 down E; 1 compose commit "é"`                                   => "E"
  `0 compose start; 50 down E; 51 compose commit "e"; 51 compose start; 99 down A` => "E / A"
  `0 compose start; 20 down E; 30 blur; 90 focus; 99 down A`         => "E"
  `0 compose start; 20 down E; 30 blur; 90 focus; 91 compose update "e"; 99 down A` => "E A"
}

const back = "0 compose start; 20 down E; 30 blur; 90 focus"
const late_update = `900 compose update "e"`
const late_commit = `900 compose commit "e"`

test consumed_keys {
  "{back}; 100 down LeftShift; 110 down A; 120 down LeftAlt; {late_commit}" => "E A"
  "{back}; 100 down LeftShift; {late_commit}"                               => "E"
  "{back}; 100 down S; 110 blur; 120 down Q; 130 focus; 140 down A; {late_commit}" => "E A"
  "{back}; 100 down S; 110 blur; 130 focus; {late_commit}"                  => "E"

  // After a new start or a second keystroke, only the profile's times count.
  "{back}; 100 down A; 900 compose start"                                   => "E / "
  "{back}; 899 down A; 900 compose start"                                   => "E / A"
  "{back}; 100 down S; 200 down A; {late_update}"                           => "E / "
  "{back}; 100 down S; 899 down A; {late_commit}"                           => "E / A"
  "{back}; 100 down S; 200 down A; 900 compose cancel"                      => "E"
  "{back}; 100 down S; 899 down A; 900 compose cancel"                      => "E A"
  "{back}; 100 down A; 600 down A repeat; {late_commit}"                    => "E / "

  "0 focus; 100 down A; {late_commit}"                                      => ""
  "0 focus; 100 down A; 200 compose start; {late_commit}"                   => ""
}

test "an echo is no second keystroke, and doesn't make a surviving composition's commit a copy" {
  habits = Profile { ..samples.plain(), echo_within_ms: 3, compose_lead_ms: 10 }
  start = `0 down E; 1 compose commit "e"; 2 down E; 3 compose start; 30 blur; 90 focus`
  script = "{start}; {each("", "100 down A; 101 down A")}; {late_commit}"
  rebuilt = rebuild(samples.events(script, habits), habits)
  expect rebuilt.compositions.map(it => it.text else "none") == ["e", "e"]
  expect rebuilt.strokes.all(stroke => stroke.composition is not none)
}

fn compositions_of(script: Str) -> Text {
  habits = Profile { ..samples.plain(), compose_lead_ms: 10, compose_tail_ms: 5 }
  rebuilt = rebuild(samples.events(script, habits), habits)
  consumers = rebuilt.strokes.map(stroke => stroke.composition else -1)
  "{consumers} {rebuilt.compositions.map(it => (it.end is not none, it.text else "none"))}"
}

test "a loss of focus just before a composition's end changes nothing about it" {
  start = each("", `0 compose commit "e"; `) + "100 down Quote; 101 compose start"
  away = each("200 blur; 300 focus", "300 focus", "200 blur; 300 focus; 400 blur; 500 focus")
  end = each(
    "900 compose cancel; 999 down A",
    "900 down Enter; 901 compose cancel; 999 down A",
    "900 compose cancel; 901 down Enter; 950 compose cancel; 951 down A",
    `900 compose commit "e"; 999 down A; 999 compose commit "a"`,
    `900 compose commit "e"; 901 down Enter; 950 compose cancel; 951 down A`,
  )

  expect compositions_of("{start}; {away}; {end}") == compositions_of("{start}; {end}")
}

test "a composition outlasts a loss of focus if at most one ordinary key precedes its next event" {
  start = "100 down Quote; 101 compose start"
  away = each("200 blur; 300 focus", "300 focus", "200 blur; 300 focus; 400 blur; 500 focus")
  key = each("", "600 up Quote", "600 down Enter", "600 down Enter repeat; 600 up Enter; 600 blur")
  event = each(`update "e"`, `commit "e"`, "cancel")
  rest = "{key}; {each(600, 611, 9000)} compose {event}; 9001 down A; 9100 compose cancel"
  expect compositions_of("{start}; {away}; {rest}") == compositions_of("{start}; {rest}")
}
