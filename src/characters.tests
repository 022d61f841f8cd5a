import ./analysis { Analysis }
import ./findings { covers }
import ./jumble { Jumble }
import ./samples

// Each checked text's verdict, and the modifiers that it shows held (+) and not held (-).
fn checked(script: Str) -> Text {
  habits = Profile {
    ..samples.with_us_layout(),
    stand_ins: [:ordinary("Process")],
    compose_lead_ms: 10,
    compose_tail_ms: 5,
  }

  events = samples.events("0 layout us; 0 capslock off; {script}", habits)
  check_all(events, gestures.rebuild(events, habits), habits).map((_, it) => summary(it)).join("; ")
}

fn summary(character: Character) -> Text {
  shown = Modifier.all.filter(it => not character.unshown.has(it))
  signs = shown.map(it => " {if character.held.has(it) { "+" } else { "-" }}{it.label}")
  "{character.verdict.name}{signs.join("")}"
}

fn typed(key: Str, text: Str) -> Text { "100 down {key}; 100 app text \"{text}\"" }

const small = typed("A", "a")
const capital = typed("A", "A")

// What a text shows.
test checked {
  small                                      => "correct -Shift"
  capital                                    => "wrong +Shift"
  "0 down LeftShift; {capital}"              => "correct +Shift"
  "0 down LeftShift; {small}"                => "wrong -Shift"
  "0 down AltGr; {small}"                    => "correct -Shift"
  typed("Q", "@")                            => "wrong +AltGr -Shift"
  typed("A", "an")                           => "unverified"
  typed("S", "ß")                            => "unverified"
  "0 down LeftShift; {typed("Space", " ")}"  => "correct"
  "0 down LeftShift; {typed("Quote", "é")}"  => "correct +Shift"
  "0 down LeftShift; {typed("Quote", "e\u{301}")}" => "correct +Shift"

  "0 blur; 1 focus; 1 capslock off; {small}" => "unverified -Shift"
  "0 blur; 1 focus; {typed("Space", " ")}"   => "correct"
}

// Caps Lock.
test checked {
  "0 capslock on; {capital}"                             => "correct -Shift"
  "0 capslock on; {small}"                               => "wrong +Shift"
  "0 capslock on; {typed("Quote", "'")}"                 => "correct -Shift"
  "0 capslock on; {typed("Q", "Q")}"                     => "correct -AltGr"
  "0 capslock on; {typed("Q", "q")}"                     => "unverified"
  "0 capslock on; 0 down AltGr; {typed("Q", "@")}"       => "correct +AltGr -Shift"

  "0 down CapsLock; {capital}"                           => "unverified"
  "0 up CapsLock; {capital}"                             => "unverified"
  "0 blur; 1 focus held=none; {capital}"                 => "unverified"
  "0 focus held=none; {capital}"                         => "unverified"
  "0 down CapsLock; {typed("Quote", "é")}"               => "wrong +Shift"
  "0 down CapsLock; 1 capslock on; {capital}"            => "correct -Shift"
  "0 blur; 1 capslock on; 2 focus held=none; {capital}"  => "unverified"
  "0 blur; 1 capslock off; 2 focus held=none; {capital}" => "unverified"
  "0 blur; 1 focus held=none; 2 capslock on; {capital}"  => "correct -Shift"
}

// Which text is checked, and by which moment.
test checked {
  `0 down A; 1 app text ""; 2 app text "a"; 3 app text "A"` => "correct -Shift"
  small + `; 600 down A repeat; 600 app text "A"`      => "correct -Shift; wrong +Shift"
  `0 down A; 1 down LeftShift; 2 app text "a"`         => "correct -Shift"
  `0 down LeftShift; 1 down A; 2 up LeftShift; 3 app text "A"` => "correct +Shift"
  `0 down A; 1 capslock on; 1 layout other; 2 app text "a"` => "correct -Shift"
  "0 layout other; {typed("A", "q")}"                  => "correct"

  `0 app text "A"`                                     => ""
  `0 down A; 100 compose commit "A"; 100 app text "A"` => ""
  typed("V", "V")                                      => ""
  typed("Process", "p")                                => ""
  "0 down LeftCtrl; {capital}"                         => ""
  "{capital}; 101 app shortcut A"                      => ""
  `0 down A; 0 app shortcut S; 0 app text "A"`         => ""
  "0 compose start; {capital}"                         => ""
  "{capital}; 101 compose start"                       => ""
  "0 compose start; 99 compose cancel; {capital}"      => ""
  "0 compose start; 1 blur; 2 focus held=none; {capital}; 900 compose cancel" => ""
}

// A slow model, from README.md's words. It tries every state that the keyboard could be in.
data Fingers { held: List<Modifier>, is_caps_lock_on: Bool }

fn every_state() -> List<Fingers> {
  List.filled_by(64, bits => Fingers {
    held: Modifier.all.filter(modifier => ((bits >> Int(modifier)) & 1) == 1),
    is_caps_lock_on: bits >= 32,
  })
}

fn text_for(entries: Entries, fingers: Fingers) -> Str {
  modifiers = fingers.held.filter(it => entries.keys().any(name => name.modifiers.has(it)))
  entries.get(Combination { modifiers, has_caps_lock: fingers.is_caps_lock_on })
    else entries.get(Combination { modifiers })
    else panic("a layout lists every combination")
}

fn is_caps_lock_on_at(events: [Event], press: Int) -> Bool? {
  line = try events[..press].find_last_where(it => it.action is :caps_lock(_))
  for at in line + 1..=press {
    was_away = events[at].action is :blur | :focus
    if was_away or events[at].key() == keys.Key.ordinary("CapsLock") { return none }
  }

  events[line].action is :caps_lock(true)
}

fn modeled(index: Size, analyzed: Analysis, habits: Profile) -> Character? {
  (events, rebuilt) = (analyzed.events, analyzed.rebuilt)
  stroke = rebuilt.strokes[index]
  typing = try rebuilt.typings.first_where(it => it.source == :stroke(index) and it.text != "")
  some(:layout(name)) =
    events[..stroke.at].last_where(it => it.action is :layout(_))?.action else return none
  entries = try (try habits.layouts.get(name)).get("{stroke.key}")
  if habits.stand_ins.has(stroke.key) or stroke.composition is not none { return none }
  if rebuilt.firings.any(firing => firing.stroke == index) { return none }
  if stroke.down.any(it => not habits.typing_modifiers.has(it)) { return none }

  is_on = is_caps_lock_on_at(events, stroke.at)
  allowed = every_state().filter(state => is_on != not state.is_caps_lock_on)
  giving = allowed.filter(state => text_for(entries, state) == typing.text)
  held =
    Modifier.all.filter(it => not giving.is_empty() and giving.all(state => state.held.has(it)))
  unshown = Modifier.all.filter(
    it => giving.is_empty() or (not held.has(it) and giving.any(state => state.held.has(it)))
  )
  known = Modifier.all.filter(it => not stroke.unknown.has(it))
  possible = allowed.filter(state => known.all(it => state.held.has(it) == stroke.down.has(it)))
  verdict: Verdict = if known.any(
    it => not unshown.has(it) and held.has(it) != stroke.down.has(it)
  ) {
    :wrong
  } else if possible.all(state => giving.has(state)) {
    :correct
  } else {
    :unverified
  }

  Character { typing, verdict, held, unshown }
}

test "each text is judged as a slow model judges it" (drawn: Jumble) {
  case = drawn.typing_case()
  analyzed = case.analyzed()
  for index in 0..analyzed.rebuilt.strokes.size {
    expect analyzed.characters.get(index) == modeled(index, analyzed, case.habits)
  }
}

test "every wrong character is counted by a divergence that covers its press" (drawn: Jumble) {
  analyzed = drawn.typing_case().analyzed()
  counting = analyzed.findings.filter(it => it.details.any(line => line.contains("mistyped")))
  wrong = analyzed.characters.filter((_, it) => it.verdict == :wrong)
  expect counting.is_empty() == wrong.is_empty()
  for index, _ in wrong {
    press = analyzed.rebuilt.strokes[index].at
    expect counting.any(finding => finding.certainty == :shown and covers(finding, press))
  }
}
