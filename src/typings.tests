import ./samples

fn rebuilt_from(script: Str) -> Gestures {
  habits = Profile { ..samples.plain(), compose_lead_ms: 10, compose_tail_ms: 5 }
  gestures.rebuild(samples.events(script, habits), habits)
}

// What each text answers.
fn sources(script: Str) -> Text {
  rebuilt_from(script).typings.map(it => "{it.source}").join(" ")
}

const typed = `90 app text "x"`
const committed = `0 compose start; 50 compose commit "é"`

test sources {
  typed                             => ""
  "0 down A; 1 down S; 2 down LeftShift; 3 focus; {typed}" => "stroke(1)"
  "{committed}; {typed}"            => "composition(0)"
  "{committed}; 56 down A; {typed}" => "stroke(0)"
  "{committed}; 50 compose start; 55 down A; {typed}" => "composition(0)"

  // A key's text goes with its composition just if that commits some.
  "0 compose start; 50 down A; {typed}; 91 compose commit \"é\"" => "composition(0)"
  "0 compose start; 50 down A; {typed}; 91 compose cancel" => "stroke(0)"
  "0 compose start; 50 down A; 51 compose cancel; {typed}" => "stroke(0)"
}
