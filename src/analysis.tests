// Checks the whole analysis against a model of a tester, who knows what really happened.
import random
import ./desk { Desk, Finger, Move, Setup, System }
import ./episodes { Cause }
import ./findings { covers, end_of, is_doubtful, is_stuck, key_of, marked }
import ./jumble { Jumble }
import ./keys { Key, Modifier }
import ./profile
import ./recording { Action }
import ./report
import ./samples { macos, one_of, windows, x11 }

table profile_of(system: System) -> [u8] {
  :windows => windows
  :macos   => macos
  :x11     => x11
}

// A generated list shrinks well but is short, so a longer run of random moves follows it.
data Session { first: List<Move>, more: u8, seed: u32 }

fn Session.moves(self) -> List<Move> {
  choices = Finger.all.map(finger => Move.toggle(finger)) + [:hold, :switch_window, :accent]
  var rng = random.new(@seed), moves = copy @first
  for _ in 0..@more { moves.push(one_of(choices, edit rng)) }
  moves
}

fn play(setup: Setup, moves: [Move], has_input_method: Bool = false) -> (Desk, Analysis) {
  var model = Desk { setup, has_input_method }
  for move in moves { model.make(move) }
  (model, analyze_lines(model))
}

fn analyze_lines(model: Desk, has_phantom: Bool = true) -> Analysis {
  var habits = profile.parse(profile_of(model.setup.system))
  if not has_phantom { habits.phantom = none }
  if model.has_input_method {
    habits.keys["0xE5"] = :ordinary("Process")
    habits.stand_ins = profile.parse(windows).stand_ins
  }

  source = "system model\n{model.lines.join("\n")}"
  analyze(recording.events_of(source.lines(), habits), habits)
}

fn labels(modifiers: [Modifier]) -> List<Str> { modifiers.map(modifier => modifier.label) }

test "only real presses are fresh, and a patient tester's all are" (
  setup: Setup,
  session: Session,
) {
  (model, analyzed) = play(setup, session.moves())
  for stroke in analyzed.rebuilt.strokes {
    is_real = model.truths[stroke.at].is_real_press
    if stroke.kind == :fresh { expect is_real }
    if is_real and stroke.key is :ordinary(_) {
      expect stroke.kind == :fresh or (setup.is_hasty and stroke.kind == :unsure)
    }
  }

  for at, truth in model.truths {
    if truth.is_real_press { expect analyzed.rebuilt.roles[at] is :stroke(_) }
  }
}

test "through an input method, a press is never a repeat, and a repeat is never fresh" (
  setup: Setup,
  session: Session,
) {
  (model, analyzed) = play(setup, session.moves(), has_input_method: true)
  var last_time = 0
  for stroke in analyzed.rebuilt.strokes.filter(it => it.key is :ordinary(_)) {
    time = analyzed.events[stroke.at].time
    if not model.truths[stroke.at].is_real_press {
      expect stroke.kind != :fresh
    } else if time - last_time > 1000 and not setup.is_hasty {
      expect stroke.kind == :fresh
    } else {
      expect stroke.kind != :repeat
    }

    last_time = time
  }
}

test "a modifier is as it really was, or else unknown" (setup: Setup, session: Session) {
  (model, analyzed) = play(setup, session.moves())
  for stroke in analyzed.rebuilt.strokes {
    known = model.truths[stroke.at].held.filter(name => not labels(stroke.unknown).has(name))
    expect labels(stroke.down) == known
    if not setup.lists_held { continue }
    if model.truths[stroke.at].looks_like_alt_gr {
      expect stroke.unknown.has(:alt_gr) and stroke.unknown.all(it => it is not :shift | :meta)
    } else {
      expect stroke.unknown.is_empty()
    }
  }
}

// Coming back with Ctrl and Alt down only reads the same where they can't be AltGr.
fn analyze_to_compare(model: Desk) -> Analysis {
  analyze_lines(model, has_phantom: not model.truths.any(truth => truth.looks_like_alt_gr))
}

fn gestures_on(system: System, moves: [Move]) -> List<Text> {
  setup = Setup { system, lists_held: true, is_hasty: false, is_app_naive: false }
  var model = Desk { setup }
  for move in moves { model.make(move) }
  strokes = analyze_to_compare(model).rebuilt.strokes.filter(stroke => stroke.key is :ordinary(_))
  strokes.map(it => "{it.chord()} {it.kind == :fresh} {it.composition else -1}")
}

test "the same gestures read the same on every system" (session: Session) {
  expect gestures_on(:windows, session.moves()) == gestures_on(:macos, session.moves())
  expect gestures_on(:x11, session.moves()) == gestures_on(:macos, session.moves())
}

test "a careful app is never shown to be wrong" (setup: Setup, session: Session) {
  (_, analyzed) = play_carefully(setup, session)
  expect analyzed.findings.all(finding => finding.certainty != :shown)
  expect analyzed.verdicts.all(verdict => verdict is :correct | :on_repeat | :unverified)
}

fn play_carefully(setup: Setup, session: Session) -> (Desk, Analysis) {
  play(Setup { ..setup, is_app_naive: false }, session.moves())
}

test "each divergence of a careful app comes of a move that it wasn't sent" (
  setup: Setup,
  session: Session,
) {
  (model, analyzed) = play_carefully(setup, session)
  var explained = List<(Str, Int)>()
  for finding in analyzed.findings {
    if finding.certainty == :undecided { continue }
    name = key_of(finding)
    truth = model.truths[finding.at]
    expect finding.topic == if truth.held.has(name) { :missed_modifier } else { :stuck_modifier }
    moves = truth.last_moves.filter(move => move.finger.modifier == name)
    expect moves.any(move => not move.was_sent)

    // It isn't blamed again until the modifier has moved again.
    occasion = (name, moves[moves.size - 1].time)
    expect not explained.has(occasion)
    explained.push(occasion)
  }
}

test "a careful app's own lines clear it of an inferred finding" (setup: Setup, session: Session) {
  (_, analyzed) = play_carefully(setup, session)
  for finding in analyzed.findings.filter(it => it.certainty == :inferred) {
    end = end_of(finding) else analyzed.events.size

    // Text contradicts any but a typing modifier, which Alt is on macOS.
    if is_stuck(finding, "Ctrl") or (is_stuck(finding, "Alt") and setup.system != :macos) {
      expect analyzed.events[finding.at..end].all(event => event.action is not :app_text(_))
    }

    // It only outlasts a shortcut that agrees with it, and was fired while the key was unknown.
    for firing in analyzed.rebuilt.firings.filter(it => finding.at <= it.at < end) {
      stroke = analyzed.rebuilt.strokes[firing.stroke else panic("the app only answers presses")]
      name = key_of(finding)
      expect labels(firing.chord.modifiers).has(name) == is_stuck(finding, name)
      expect labels(stroke.unknown).has(name)
    }

    // A line that contradicts it comes too late if a key was pressed, and the focus was then lost
    // again.
    first_press = marked(finding, "the first key that it affects")
    if analyzed.events.get(end)?.action is some(:app_shortcut(_) | :app_text(_)) {
      expect first_press is some(at) and analyzed.events[at..end].any(it => it.action is :blur)
    }

    if finding.topic == :missed_modifier { expect first_press is not none }
  }
}

test "a careful app that logs its keys has no divergence" (setup: Setup, session: Session) {
  (_, analyzed) = play_carefully(Setup { ..setup, logs_each_key: true }, session)
  expect analyzed.divergence_count() == 0
}

test "a careful app's only divergences with an input method are shortcuts on the method's keys" (
  setup: Setup,
  session: Session,
) {
  careful = Setup { ..setup, is_app_naive: false, logs_each_key: true }
  (model, analyzed) = play(careful, session.moves(), has_input_method: true)
  var expected = List<Int>(), was_taken = false
  for at, line in model.lines {
    if line.contains(" down ") { was_taken = line.contains("0xE5") }
    if line.contains("app shortcut") and was_taken { expected.push(at) }
  }

  divergences = analyzed.findings.filter(finding => finding.certainty != :undecided)
  expect divergences.map(finding => Int(finding.at)) == expected
  expect divergences.all(finding => finding.topic == :unprompted_shortcut)
}

test "a key that's held is never called stuck" (setup: Setup, session: Session) {
  (model, analyzed) = play(setup, session.moves(), has_input_method: each(false, true))
  for finding in analyzed.findings {
    truth = model.truths[finding.at]
    expect truth.held.all(name => not is_stuck(finding, name))
    expect truth.letters.all(name => not is_stuck(finding, name))
  }
}

test "a naive app's wrong shortcuts are all reported" (setup: Setup, session: Session) {
  // Every run begins with Alt left behind, so that short ones test something too.
  opening: List<Move> = [:toggle(:alt), :switch_window, :toggle(:alt), :switch_window]
  (model, analyzed) = play(Setup { ..setup, is_app_naive: true }, opening + session.moves())
  for index, firing in analyzed.rebuilt.firings {
    truth = model.truths[firing.at]
    expect (analyzed.verdicts[index] == :mid_composition) == truth.is_composing
    for name in truth.false_modifiers {
      expect analyzed.verdicts[index] is not :correct | :on_repeat
      earlier = analyzed.findings.filter(finding => finding.at < firing.at)
      if setup.lists_held {
        expect earlier.any(finding => is_stuck(finding, name) and finding.certainty == :shown)
      } else {
        expect earlier.any(finding => is_stuck(finding, name) or is_doubtful(finding, name))
      }
    }
  }
}

fn doubled_characters(analyzed: Analysis) -> List<Finding> {
  analyzed.findings.filter(finding => finding.topic == :doubled_character)
}

test "a letter that's typed again, any time before the next is pressed, is the one double" (
  setup: Setup,
  session: Session,
) {
  opening: List<Move> = [:toggle(:s)]
  (played, as_typed) = play(setup, opening + session.moves(), has_input_method: each(false, true))
  expect doubled_characters(as_typed).is_empty()

  var rng = random.new(session.seed), model = copy played
  letters = List.filled_by(model.lines.size, at => at).filter(at => model.truths[at].is_typing)
  first = one_of(letters, edit rng)
  later = model.truths[first + 1..]
  again = first + 1 + rng.below((later.find_where(it => it.is_letter_down) else later.size) + 1)
  model.lines.insert(
    again,
    "{as_typed.events[again - 1].time} app text {played.lines[first].cut_last(' ').1 else ""}",
  )

  found = doubled_characters(analyze_lines(model))
  expect found.map(finding => Int(finding.at)) == [again]
  expect marked(found[0], "typed") == first
  expect marked(found[0], "the keystroke")
    == model.truths[..first].find_last_where(it => it.is_letter_down)
}

// The fewest and the most keys that a finding says were pressed while it lasted.
fn stated_presses(extent: Str) -> (Int, Int) {
  numbers = extent.cut_text(" key").0.words().filter_map(word => word.replace(",", "").to_int())
  (if extent.contains("up to") { 0 } else { numbers[0] }, numbers[numbers.size - 1])
}

test "a finding's count of keys is true of the tester's fingers" (setup: Setup, session: Session) {
  (model, analyzed) = play(setup, session.moves(), has_input_method: each(false, true))
  for finding in analyzed.findings {
    [_, extent] = finding.details else continue
    end = end_of(finding) else analyzed.events.size
    meanwhile = model.truths[finding.at..end]
    (fewest, most) = stated_presses(extent)
    expect fewest <= meanwhile.count(it => it.is_real_press and it.is_letter_down) <= most
  }
}

// Each key in the list of gestures: the line that its gesture starts on, and what's said of it.
fn listed_keys(analyzed: Analysis, source: Str) -> List<(Int, Text)> {
  var listed = List<(Int, Text)>()
  for line in report.text("any", analyzed, source.lines(), true).lines() {
    (number, some(gesture)) = (line.strip_prefix("  line ") else continue).cut_text(": ")
      else panic("a gesture follows its line")

    start = number.to_int() else panic("a line's number")
    if not gesture.contains("compos") { listed.push((start, gesture)) }
    if gesture.cut_text(" with ").1 is some(keys) {
      for key in keys.split_text(", ") { listed.push((start, key)) }
    }
  }

  listed
}

fn stated_repeats(key: Str) -> Int { key.cut_text("held for ").1?.cut(' ').0.to_int() else 0 }

test "a key that's listed as held was held, and in view, for that many repeats" (
  setup: Setup,
  session: Session,
) {
  (model, analyzed) = play(setup, session.moves(), has_input_method: each(false, true))
  for (line, key) in listed_keys(analyzed, "system model\n{model.lines.join("\n")}") {
    var at = line - 2, left = stated_repeats(key)
    if key.contains(", still held") { left -= 1 }
    while left > 0 {
      at += 1
      expect not model.lines[at].ends_with("blur")
      if not model.truths[at].is_letter_down { continue }
      expect not model.truths[at].is_real_press
      left -= 1
    }
  }
}

// What's found against an app that logs its keys, but never takes any notice of Ctrl.
fn count_without_ctrl(system: System, moves: [Move]) -> Int {
  setup = Setup {
    system,
    lists_held: true,
    is_hasty: false,
    is_app_naive: false,
    logs_each_key: true,
  }

  var model = Desk { setup }
  for move in moves { model.make(move) }
  for edit line in model.lines {
    if line.contains(" app ") { line = line.replace("Ctrl+", "").replace("Ctrl", "none") }
  }

  analyze_to_compare(model).divergence_count()
}

test "an app that ignores a modifier has as many divergences on every system" (session: Session) {
  moves = [Move.toggle(:ctrl)] + session.moves()
  expected = count_without_ctrl(:macos, moves)
  expect expected > 0
  expect count_without_ctrl(each(System.windows, System.x11), moves) == expected
}

fn has_cause(finding: Finding, cause: Cause) -> Bool {
  finding.details.first() is some(it) and it == cause.explanation
}

test "a stuck modifier is put down to a release that really went unsent in that way" (
  setup: Setup,
  session: Session,
) {
  (model, analyzed) = play(Setup { ..setup, lists_held: true }, session.moves())
  for finding in analyzed.findings.filter(it => it.topic == :stuck_modifier) {
    name = key_of(finding)
    press = marked(finding, "the app sees {name} go down") else continue

    // If it was down when the focus came back, no recording could say which of its keys that was.
    if model.lines[press..finding.at].any(it => it.contains("focus") and it.contains(name)) {
      continue
    }

    if finding.certainty == :undecided {
      expect model.truths[finding.at].looks_like_alt_gr and has_cause(finding, :no_evidence)
      continue
    }

    unsent = model.truths[press..finding.at + 1]
      .flat_map(truth => truth.last_moves)
      .filter(
        it => it.finger.modifier == name
          and not it.was_sent
          and it.time > analyzed.events[press].time
      )

    is_shared = has_cause(finding, :release_shared)
    expect is_shared or has_cause(finding, :release_lost_in_blur)
    expect unsent.any(move => had_focus(analyzed, move.time) == is_shared)
  }
}

fn had_focus(analyzed: Analysis, time: Int) -> Bool {
  change = analyzed.events.last_where(it => it.time <= time and it.action is :blur | :focus)
  change?.action is not some(:blur)
}

// Caps Lock is tapped now and then, even while the tester is away. A recorder that doesn't log it
// after every move logs it at random.
fn play_with_layout(setup: Setup, session: Session, always_logs: Bool) -> (Desk, Analysis) {
  var model = Desk { setup }, rng = random.new(session.seed +% 1)
  model.select_layout()
  model.log_caps_lock()

  // Every run begins with Shift left behind, so that short ones test something too.
  shift = Move.toggle(:left_shift)
  for move in [shift, :switch_window, shift, :switch_window] + session.moves() {
    if rng.below(8) == 0 { model.tap_caps_lock() }
    if always_logs or rng.below(4) == 0 { model.log_caps_lock() }
    model.make(move)
  }

  (model, analyze_lines(model))
}

test "only a mistyped letter is wrong, and none is correct" (setup: Setup, session: Session) {
  (model, analyzed) = play_with_layout(setup, session, always_logs: false)
  for _, character in analyzed.characters {
    truth = model.truths[character.typing.at]
    expect truth.is_typing
    expect character.verdict != if truth.is_mistyped { :correct } else { :wrong }
  }

  if not setup.is_app_naive { expect analyzed.findings.all(it => it.certainty != :shown) }
}

test "with all the evidence, each letter is correct or else wrong" (
  setup: Setup,
  session: Session,
) {
  listing = Setup { ..setup, lists_held: true }
  (model, analyzed) = play_with_layout(listing, session, always_logs: true)
  verdicts = Map.of(analyzed.characters.values(), it => (Int(it.typing.at), it.verdict))
  for at, truth in model.truths {
    if not truth.is_typing or truth.looks_like_alt_gr { continue }
    is_chord = truth.held.has("Ctrl") or (truth.held.has("Alt") and setup.system != :macos)

    // A key that's held as the focus comes back repeats before Caps Lock is logged.
    news = model.lines[..at].last_where(it => it.contains("focus") or it.contains("capslock"))
    if is_chord {
      expect not verdicts.has(at)
    } else if news is some(line) and line.contains("capslock") {
      expect verdicts.get(at)
        == if truth.is_mistyped { characters.Verdict.wrong } else { characters.Verdict.correct }
    }
  }
}

// The rest need no model. These two try each key of the sample profiles.
const forwarded =
  "Space Period Comma Slash Semicolon Minus Equal Backslash LeftBracket RightBracket Process"

test "just Space, punctuation and Process may end a composition and type one character more" {
  habits = profile.parse(profile_of(each(System.all)))
  own_text = each(".", "..", ".,")
  for code, key in habits.keys {
    lines: List<Text> = [
      "system sample",
      "0 compose start",
      "100 down {code}",
      `101 compose commit "그"`,
      `101 app text "그"`,
      "102 app text \"{own_text}\"",
    ]

    found = analyze(recording.events_of(lines.join("\n").lines(), habits), habits).findings
    is_allowed = own_text == "." and forwarded.words().has("{key}")
    expect found.count(it => it.topic == :doubled_character) == if is_allowed { 0 } else { 1 }
  }
}

test "I'm told of a shortcut with a modifier just if I've let go of each key that it has" {
  habits = profile.parse(profile_of(each(System.all)))
  modifier = each(Modifier.ctrl, Modifier.alt, Modifier.shift, Modifier.meta)
  keys = habits.keys.entry_list()
  its_keys = keys.filter(it => it.value is :modifier(own, :left | :right) and own == modifier)
  released = its_keys.filter(_ => each(false, true))
  f_key = keys.first_where(it => it.value == Key.ordinary("F")) else panic("each sample has an F")

  var source = "system sample\n0 blur\n1 focus\n"
  for key in released { source += "2 up {key.key}\n" }
  source += "5000 down {f_key.key}\n5001 app shortcut {modifier.label}+F"
  analyzed = analyze(recording.events_of(source.lines(), habits), habits)
  needed = if habits.one_release_for.has(modifier) { 1 } else { its_keys.size }
  expect analyzed.divergence_count() == if released.size >= needed { 1 } else { 0 }
}

// These draw their events in any order.
test "events in any order give a report with short findings" (drawn: Jumble) {
  case = drawn.case()
  analyzed = case.analyzed()
  text = report.text("any", analyzed, case.source.lines(), true)
  expect text.split_text("\n\n").list()[1..].all(part => part.lines().size <= 36)
  expect analyzed.findings.all(finding => finding.marks.any(mark => mark.at == finding.at))

  // No wrong shortcut goes without a finding.
  if analyzed.verdicts.any(it => it is not :correct | :on_repeat | :unverified) {
    expect analyzed.divergence_count() > 0
  }
}

test "every wrong shortcut has a divergence that covers it" (drawn: Jumble) {
  analyzed = drawn.case().analyzed()
  shown = analyzed.findings.filter(finding => finding.certainty == :shown)
  modifiers = shown.filter(finding => finding.topic is :stuck_modifier | :missed_modifier)
  for index, firing in analyzed.rebuilt.firings {
    match analyzed.verdicts[index] {
      :correct | :on_repeat | :unverified => {}
      :mid_composition | :unprompted | :doubled => expect shown.any(it => it.at == firing.at)
      :wrong_modifiers => {
        press = analyzed.rebuilt.strokes[firing.stroke else panic("the verdict needs a stroke")].at
        expect modifiers.any(it => covers(it, press))
      }
    }
  }
}

test "a keystroke fires each shortcut rightly at most once, and only a second firing is doubled" (
  drawn: Jumble,
) {
  analyzed = drawn.case().analyzed()
  firings = analyzed.rebuilt.firings
  for index, firing in firings {
    same = firings[..index].filter(it => it.stroke == firing.stroke and it.chord == firing.chord)
    match analyzed.verdicts[index] {
      :correct | :on_repeat | :unverified => expect same.is_empty()
      :doubled => {
        finding = analyzed.findings.first_where(
          it => it.at == firing.at and it.topic == :doubled_shortcut
        ) else panic("it's reported")
        expect same.any(it => marked(finding, "fired") == Int(it.at))
      }
      :mid_composition | :unprompted | :wrong_modifiers => {}
    }
  }
}

test "a finding counts each key pressed while it lasted, and marks the first" (drawn: Jumble) {
  analyzed = (if each(false, true) { drawn.typing_case() } else { drawn.case() }).analyzed()
  pressed = analyzed.rebuilt.strokes.filter(it => it.key is :ordinary(_) and it.kind != :repeat)
  for finding in analyzed.findings {
    [_, extent] = finding.details else continue
    affected = pressed.filter(stroke => covers(finding, stroke.at))
    expect stated_presses(extent) == (affected.count(it => it.kind == :fresh), affected.size)
    expect marked(finding, "the first key that it affects") == affected.first()?.at
  }
}

test "a missed modifier is down for every key that its finding counts" (drawn: Jumble) {
  analyzed = drawn.case().analyzed()
  for finding in analyzed.findings.filter(it => it.topic == :missed_modifier) {
    for stroke in analyzed.rebuilt.strokes.filter(it => covers(finding, it.at)) {
      if stroke.key is :ordinary(_) { expect labels(stroke.down).has(key_of(finding)) }
    }
  }
}

test "no text ends a finding that the app's own list has shown" (drawn: Jumble) {
  analyzed = drawn.typing_case().analyzed()
  for finding in analyzed.findings {
    end = end_of(finding) else continue
    if marked(finding, "the app says so") is not none {
      expect analyzed.events[end].action is not :app_text(_)
    }
  }
}

test "an explanation is never contradicted by the events that its finding marks" (drawn: Jumble) {
  case = drawn.case()
  analyzed = case.analyzed()
  for finding in analyzed.findings {
    name = key_of(finding)
    press = marked(finding, "the app sees {name} go down")
    if has_cause(finding, :press_unseen) {
      expect press is none
      if marked(finding, "{name} is down from here") is some(at)
          and analyzed.rebuilt.roles[at] is :stroke(it) {
        expect "{analyzed.rebuilt.strokes[it].key.family()}" != name
      }
    }

    if has_cause(finding, :release_hidden) {
      expect not case.habits.releases_hidden_by.is_empty()
      expect press is some(at)
        and analyzed.events[at..finding.at].all(it => it.action is not :focus)
    }
  }
}

test "the list of gestures has each fresh press once, and each repeat as a repeat" (drawn: Jumble) {
  case = drawn.case()
  analyzed = case.analyzed()
  listed = listed_keys(analyzed, case.source).map(it => it.1)
  strokes = analyzed.rebuilt.strokes.filter(it => it.key is :ordinary(_))
  expect listed.count(key => not key.contains("still held"))
    == strokes.count(it => it.kind == :fresh)
  expect listed.sum(stated_repeats) == strokes.count(it => it.kind == :repeat)
}
