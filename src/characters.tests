import ./samples

// Each checked text's verdict, and the modifiers that it shows held (+) and not held (-).
fn checked(script: Str) -> Text {
  habits = Profile {
    ..samples.with_us_layout(),
    stand_ins: [:ordinary("Process")],
    compose_lead_ms: 10,
    compose_tail_ms: 5,
  }

  events = samples.events("0 layout us; 0 capslock off; {script}", habits)
  check_all(events, gestures.rebuild(events, habits), habits).map((_, it) => summary(it)).join("; ")
}

fn summary(character: Character) -> Text {
  shown = Modifier.all.filter(it => not character.unshown.has(it))
  signs = shown.map(it => " {if character.held.has(it) { "+" } else { "-" }}{it.label}")
  "{character.verdict.name}{signs.join("")}"
}

fn typed(key: Str, text: Str) -> Text { "100 down {key}; 100 app text \"{text}\"" }

const small = typed("A", "a")
const capital = typed("A", "A")

// What a text shows.
test checked {
  small                                      => "correct -Shift"
  capital                                    => "wrong +Shift"
  "0 down LeftShift; {capital}"              => "correct +Shift"
  "0 down LeftShift; {small}"                => "wrong -Shift"
  "0 down AltGr; {small}"                    => "correct -Shift"
  typed("Q", "@")                            => "wrong +AltGr -Shift"
  typed("A", "an")                           => "unverified"
  typed("S", "ß")                            => "unverified"
  "0 down LeftShift; {typed("Space", " ")}"  => "correct"
  "0 down LeftShift; {typed("Quote", "é")}"  => "correct +Shift"
  "0 down LeftShift; {typed("Quote", "e\u{301}")}" => "correct +Shift"

  "0 blur; 1 focus; 1 capslock off; {small}" => "unverified -Shift"
  "0 blur; 1 focus; {typed("Space", " ")}"   => "correct"
}

// Caps Lock.
test checked {
  "0 capslock on; {capital}"                            => "correct -Shift"
  "0 capslock on; {small}"                              => "wrong +Shift"
  "0 capslock on; {typed("Quote", "'")}"                => "correct -Shift"
  "0 capslock on; {typed("Q", "Q")}"                    => "correct -AltGr"
  "0 capslock on; {typed("Q", "q")}"                    => "unverified"
  "0 capslock on; 0 down AltGr; {typed("Q", "@")}"      => "correct +AltGr -Shift"

  "0 down CapsLock; {capital}"                          => "unverified"
  "0 up CapsLock; {capital}"                            => "unverified"
  "0 blur; 1 focus held=none; {capital}"                => "unverified"
  "0 focus held=none; {capital}"                        => "unverified"
  "0 down CapsLock; {typed("Quote", "é")}"              => "wrong +Shift"
  "0 down CapsLock; 1 capslock on; {capital}"           => "correct -Shift"
  "0 blur; 1 capslock on; 2 focus held=none; {capital}" => "correct -Shift"
}

// Which text is checked, and by which moment.
test checked {
  `0 down A; 1 app text ""; 2 app text "a"; 3 app text "A"` => "correct -Shift"
  small + `; 600 down A repeat; 600 app text "A"`      => "correct -Shift; wrong +Shift"
  `0 down A; 1 down LeftShift; 2 app text "a"`         => "correct -Shift"
  `0 down LeftShift; 1 down A; 2 up LeftShift; 3 app text "A"` => "correct +Shift"
  `0 down A; 1 capslock on; 1 layout other; 2 app text "a"` => "correct -Shift"
  "0 layout other; {typed("A", "q")}"                  => "correct"

  `0 app text "A"`                                     => ""
  `0 down A; 100 compose commit "A"; 100 app text "A"` => ""
  typed("V", "V")                                      => ""
  typed("Process", "p")                                => ""
  "0 down LeftCtrl; {capital}"                         => ""
  "{capital}; 101 app shortcut A"                      => ""
  `0 down A; 0 app shortcut S; 0 app text "A"`         => ""
  "0 compose start; {capital}"                         => ""
  "{capital}; 101 compose start"                       => ""
  "0 compose start; 99 compose cancel; {capital}"      => ""
  "0 compose start; 1 blur; 2 focus held=none; {capital}; 900 compose cancel" => ""
}
