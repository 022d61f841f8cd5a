import ./samples

fn rebuilt_from(script: Str) -> Gestures {
  habits = Profile { ..samples.plain(), compose_lead_ms: 10, compose_tail_ms: 5 }
  gestures.rebuild(samples.events(script, habits), habits)
}

// What each text answers.
fn sources(script: Str) -> Text {
  rebuilt_from(script).typings.map(it => "{it.source}").join(" ")
}

const typed = `90 app text "x"`
const committed = `0 compose start; 50 compose commit "é"`

test sources {
  typed                             => ""
  "0 down A; 1 down S; 2 down LeftShift; 3 focus; {typed}" => "stroke(1)"
  "{committed}; {typed}"            => "composition(0)"
  "{committed}; 56 down A; {typed}" => "stroke(0)"
  "{committed}; 50 compose start; 55 down A; {typed}" => "composition(0)"

  // A key's text goes with its composition just if that commits some.
  "0 compose start; 50 down A; {typed}; 91 compose commit \"é\"" => "composition(0)"
  "0 compose start; 50 down A; {typed}; 91 compose cancel" => "stroke(0)"
  "0 compose start; 50 down A; 51 compose cancel; {typed}" => "stroke(0)"
}

// The line of the first stroke's first own text, and that of its sign of typing, or 0 for none.
fn first_texts(script: Str) -> (Int, Int) {
  rebuilt = rebuilt_from(script)
  own = first_own_texts(rebuilt.typings).get(0)?.at
  sign = sign_of_typing(0, rebuilt, samples.events(script))
  (own.map(at => at + 1) else 0, sign.map(at => at + 1) else 0)
}

test first_texts {
  "0 down A; {typed}; {typed}"          => (2, 2)
  "0 down A; 1 down LeftShift; {typed}" => (3, 3)
  "0 down A; 1 down S; {typed}"         => (0, 0)

  // Where they differ.
  "0 down A; 1 app text \"\"; {typed}"  => (3, 2)
  "0 down A; {committed}; {typed}"      => (0, 4)
  "0 down A; 1 app shortcut A; {typed}" => (3, 0)
  "0 down A; 1 focus; {typed}"          => (3, 0)
}
