// A model of a tester on Windows, whose app knows just what's down but calls AltGr Ctrl+Alt.
import random
import ./analysis { Analysis }
import ./profile
import ./recording

const windows: [u8] = embed "../profiles/windows.json"

table Finger | code: Str | system_lists: Str | app_shows: Str {
  alt_gr     | "0xA5"    | "Ctrl+AltGr"      | "Ctrl+Alt"
  ctrl       | "0xA3"    | "Ctrl"            | "Ctrl"
  alt        | "0xA4"    | "Alt"             | "Alt"
  shift      | "0xA0"    | "Shift"           | "Shift"
}

type Move = toggle(Finger) | fire | type_text | list_keys | look_away

data Session { lists_held: Bool, logs_each_key: Bool, first: List<Move>, more: u8, seed: u32 }

data Tester {
  lists_held: Bool,
  logs_each_key: Bool,  // The app writes `app holds` after every key event.
  source: Text = "system windows",
  time: Int = 0,
  down: List<Finger> = [],
  was_down: List<List<Finger>> = [],  // at each event
  misfires: Int = 0,                  // shortcuts fired while AltGr was down
}

fn Tester.write(edit self, event: Str) {
  @source += "\n{@time} {event}"
  @was_down.push(@down)
}

fn joined(names: [Str]) -> Text {
  if names.is_empty() { "none" } else { names.join("+") }
}

fn Tester.send(edit self, event: Str) {
  held = joined(@down.map(finger => finger.system_lists))
  @write(if @lists_held { "{event} held={held}" } else { event })
}

// `besides` is what the app holds apart from the fingers that are down.
fn Tester.log(edit self, besides: [Str]) {
  shown = @down.map(finger => finger.app_shows) + besides
  if @logs_each_key { @write("app holds {joined(shown)}") }
}

fn Tester.tap(edit self, reply: Str) {
  @send("down 0x51")
  @log(["Q"])
  @write(reply)
  @send("up 0x51")
  @log([])
}

fn Tester.toggle(edit self, finger: Finger) {
  is_press = not @down.has(finger)
  direction = if is_press { "down" } else { "up" }
  @down.retain(it => it != finger)
  if finger == :alt_gr {
    @write("{direction} 0xA2")
    @log([if is_press { "Ctrl" } else { "Alt" }])
  }

  if is_press { @down.push(finger) }
  @send("{direction} {finger.code}")
  @log([])
}

fn Tester.make(edit self, move: Move) {
  @time += 2000
  shown = @down.map(finger => finger.app_shows)
  match move {
    :toggle(finger) => @toggle(finger)
    :type_text if not @down.has(:ctrl) and not @down.has(:alt) => @tap(`app text "@"`)
    :fire | :type_text => {
      @tap("app shortcut {joined(shown + ["Q"])}")
      if @down.has(:alt_gr) { @misfires += 1 }
    }
    :list_keys => @write("app holds {joined(shown)}")
    :look_away => {
      @write("blur")
      @send("focus")
    }
  }
}

fn Session.play(self) -> (Tester, Analysis) {
  choices = Finger.all.map(it => Move.toggle(it)) + [:fire, :type_text, :list_keys, :look_away]
  var tester = Tester { lists_held: @lists_held, logs_each_key: @logs_each_key }
  var rng = random.new(@seed)
  for move in @first { tester.make(move) }
  for _ in 0..@more { tester.make(choices[rng.below(choices.size)]) }
  habits = profile.parse(windows)
  (tester, analysis.analyze(recording.events_of(tester.source.lines(), habits), habits))
}

test "an app that calls AltGr Ctrl+Alt is blamed for its shortcuts alone, once each" (
  session: Session,
) {
  (tester, analyzed) = session.play()
  var counted = 0
  for finding in analyzed.findings.filter(it => it.certainty != :undecided) {
    expect finding.details[0] == "The app took AltGr for Ctrl+Alt."
    if finding.topic == :stuck_modifier {
      expect finding.summary == "the app believed Ctrl was down, but it was up"
      expect not tester.was_down[finding.at].has(:ctrl)
    }

    numbers = finding.details[1].words().filter_map(word => word.to_int())
    expect numbers.size == 2  // keys, and then shortcuts
    counted += numbers[1]
  }

  expect counted == analyzed.verdicts.count(verdict => verdict == :wrong_modifiers)

  // Without the system's lists, AltGr may be unknown, and its shortcuts are then unverified.
  if not session.lists_held { return }
  expect counted == tester.misfires

  // With them, the only doubt is over a real Ctrl that was hidden behind the made-up one.
  for finding in analyzed.findings.filter(it => it.certainty == :undecided) {
    expect finding.summary == "the app believed Ctrl was down, while its state was unknown"
    expect tester.was_down[finding.at].has(:ctrl) and not tester.was_down[finding.at].has(:alt_gr)
  }
}
