import ./samples

fn consumed_keys(script: Str) -> Text {
  habits = Profile { ..samples.plain(), compose_lead_ms: 10, compose_tail_ms: 5 }
  rebuilt = rebuild(samples.events(script, habits), habits)
  rebuilt.compositions
    .map(composition => composition.strokes.map(it => "{rebuilt.strokes[it].key}").join(" "))
    .join(" / ")
}

test consumed_keys {
  `0 compose start; 50 down E; 51 compose commit "e"; 99 down A`     => "E"
  `0 down Quote; 10 compose start; 50 down E`                        => "Quote E"
  `0 down Quote; 11 compose start; 50 down E`                        => "E"
  `0 down Quote; 1 down LeftShift; 2 compose start`                  => "Quote"
  `0 compose start; 50 compose commit "e"; 55 down Enter; 55 down A` => "Enter"
  `0 compose start; 50 compose commit "e"; 56 down Enter`            => ""
  `0 compose start; 50 compose cancel; 51 down Q`                    => "Q"
  `0 down A; 1 compose cancel; 2 down Q`                             => ""
  `0 down E; 1 compose commit "é"`                                   => "E"
  `0 compose start; 50 down E; 51 compose commit "e"; 51 compose start; 99 down A` => "E / A"
  `0 compose start; 20 down E; 30 blur; 90 focus; 99 down A`         => "E"
  `0 compose start; 20 down E; 30 blur; 90 focus; 91 compose update "e"; 99 down A` => "E A"
}

const back = "0 compose start; 20 down E; 30 blur; 90 focus"
const late_update = `900 compose update "e"`
const late_commit = `900 compose commit "e"`

test consumed_keys {
  "{back}; 100 down LeftShift; 110 down A; 120 down LeftAlt; {late_commit}" => "E A"
  "{back}; 100 down LeftShift; {late_commit}"                               => "E"
  "{back}; 100 down S; 110 blur; 120 down Q; 130 focus; 140 down A; {late_commit}" => "E A"
  "{back}; 100 down S; 110 blur; 130 focus; {late_commit}"                  => "E"

  // After a new start or a second keystroke, only the profile's times count.
  "{back}; 100 down A; 900 compose start"                                   => "E / "
  "{back}; 899 down A; 900 compose start"                                   => "E / A"
  "{back}; 100 down S; 200 down A; {late_update}"                           => "E / "
  "{back}; 100 down S; 899 down A; {late_commit}"                           => "E / A"
  "{back}; 100 down S; 200 down A; 900 compose cancel"                      => "E"
  "{back}; 100 down S; 899 down A; 900 compose cancel"                      => "E A"
  "{back}; 100 down A; 600 down A repeat; {late_commit}"                    => "E / "

  "0 focus; 100 down A; {late_commit}"                                      => ""
  "0 focus; 100 down A; 200 compose start; {late_commit}"                   => ""
}

test "an echo is no second keystroke, and doesn't make a surviving composition's commit a copy" {
  habits = Profile { ..samples.plain(), echo_within_ms: 3, compose_lead_ms: 10 }
  start = `0 down E; 1 compose commit "e"; 2 down E; 3 compose start; 30 blur; 90 focus`
  script = "{start}; {each("", "100 down A; 101 down A")}; {late_commit}"
  rebuilt = rebuild(samples.events(script, habits), habits)
  expect rebuilt.compositions.map(it => it.text else "none") == ["e", "e"]
  expect rebuilt.strokes.all(stroke => stroke.composition is not none)
}

fn compositions_of(script: Str) -> Text {
  habits = Profile { ..samples.plain(), compose_lead_ms: 10, compose_tail_ms: 5 }
  rebuilt = rebuild(samples.events(script, habits), habits)
  consumers = rebuilt.strokes.map(stroke => stroke.composition else -1)
  "{consumers} {rebuilt.compositions.map(it => (it.end is not none, it.text else "none"))}"
}

test "a loss of focus just before a composition's end changes nothing about it" {
  start = each("", `0 compose commit "e"; `) + "100 down Quote; 101 compose start"
  away = each("200 blur; 300 focus", "300 focus", "200 blur; 300 focus; 400 blur; 500 focus")
  end = each(
    "900 compose cancel; 999 down A",
    "900 down Enter; 901 compose cancel; 999 down A",
    "900 compose cancel; 901 down Enter; 950 compose cancel; 951 down A",
    `900 compose commit "e"; 999 down A; 999 compose commit "a"`,
    `900 compose commit "e"; 901 down Enter; 950 compose cancel; 951 down A`,
  )

  expect compositions_of("{start}; {away}; {end}") == compositions_of("{start}; {end}")
}

test "a composition outlasts a loss of focus if at most one ordinary key precedes its next event" {
  start = "100 down Quote; 101 compose start"
  away = each("200 blur; 300 focus", "300 focus", "200 blur; 300 focus; 400 blur; 500 focus")
  key = each("", "600 up Quote", "600 down Enter", "600 down Enter repeat; 600 up Enter; 600 blur")
  event = each(`update "e"`, `commit "e"`, "cancel")
  rest = "{key}; {each(600, 611, 9000)} compose {event}; 9001 down A; 9100 compose cancel"
  expect compositions_of("{start}; {away}; {rest}") == compositions_of("{start}; {rest}")
}
