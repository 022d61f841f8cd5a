import random
import ./analysis { Analysis }
import ./belief { alt_gr_down, found, found_with_phantom, lost_alt, us }
import ./causes { cause }
import ./findings { is_doubtful, is_stuck }
import ./profile { Profile }
import ./recording
import ./samples { one_of }

const misfire = "9 down Q; 9 app shortcut Ctrl+Alt+Q"
const listed = "9 app holds Ctrl+Alt"

// Ctrl+Alt for AltGr is one finding in a shortcut, and none in a list.
test found_with_phantom {
  "{alt_gr_down}; 9 down Q; 20 up LeftCtrl; 20 up AltGr; 30 app shortcut Ctrl+Alt+Q" => "3 stuck_modifier shown [1, 3, 4, 6]"
  "0 down AltGr; {listed}; 20 up AltGr; 30 down A"                          => ""
  "{alt_gr_down}; 1 blur; 2 focus; 3 down LeftCtrl; 3 down AltGr; {listed}" => ""

  // Ctrl is down, or may be, so it's AltGr that was missed.
  "0 down RightCtrl; {alt_gr_down}; {misfire}; {listed}; {misfire}"         => "4 missed_modifier shown [3, 4, 5]"
  "0 focus; {alt_gr_down}; {misfire}"                                       => "4 missed_modifier shown [3, 4, 5]"

  // Other faults still show.
  "{lost_alt}; {alt_gr_down}; {listed}"                                     => "3 stuck_modifier shown [1, 2, 3, 6]"
  "{lost_alt}; {alt_gr_down}; {misfire}; 20 up LeftCtrl; 20 up AltGr"       => "3 stuck_modifier shown [1, 2, 3, 6, 7]; 6 stuck_modifier shown [3, 4, 6, 7, 8]"
  "{alt_gr_down}; 9 app holds Ctrl+Alt+Shift"                               => "3 stuck_modifier shown [3]"
  "{alt_gr_down}; {listed}; 20 up AltGr"                                    => "4 stuck_modifier inferred [1, 4]"
  "{alt_gr_down}; {listed}; 20 up LeftCtrl; 20 up AltGr; 30 app holds Alt"  => "6 stuck_modifier shown [6]"
  "{alt_gr_down}; 9 app holds Ctrl+Alt+AltGr"                               => "3 stuck_modifier shown [3]"
}

test "Ctrl+Alt only names AltGr while it's down, on a system that makes up a Ctrl for it" {
  expect found("0 down AltGr; {listed}").count("shown") == 3
  expect found_with_phantom(listed).count("shown") == 2
}

test "a Ctrl that was stuck before AltGr went down keeps its own cause" {
  lost_ctrl = "0 down RightCtrl; 0 blur; 0 focus held=none"
  expect cause("{lost_ctrl}; {alt_gr_down}; {misfire}", samples.with_phantom())
    == "release_lost_in_blur"
}

const back_with_both = "0 focus held=Ctrl+Alt; {listed}"
const alt_gr_up = "20 up LeftCtrl; 20 up AltGr"

fn divergences_with_phantom(script: Str) -> Text {
  found_with_phantom(script).split_text("; ").filter(it => not it.contains("undecided")).join("; ")
}

// An Alt that may have been AltGr goes with AltGr's release, unless the app has shown it otherwise.
test divergences_with_phantom {
  "{back_with_both}; {alt_gr_up} held=none"                              => ""
  "{back_with_both}; {alt_gr_up}; 30 down A held=none"                   => ""
  "0 focus held=Ctrl+Alt; {misfire}; {alt_gr_up} held=none"              => ""
  "{back_with_both}; 20 up LeftCtrl held=none"                           => "3 stuck_modifier inferred [3]"
  "{back_with_both}; {alt_gr_up}; 21 app holds Alt; 30 down A held=none" => "6 stuck_modifier inferred [6]"
}

test "an app that lists an unknown AltGr as Ctrl+Alt isn't blamed for the Alt that I let go of" {
  var habits = samples.with_phantom()
  _ = habits.keys.swap_remove("RightAlt")
  let_go = "0 focus; 1 up LeftAlt"
  expect found("{let_go}; {listed}", habits) == "3 stuck_modifier undecided [1, 3]"
  expect found("{let_go}; 9 app holds Alt", habits) == "3 stuck_modifier shown [2, 3]"

  // A shortcut is wrong whichever key it means.
  expect found("{let_go}; {misfire}", habits)
    == "3 stuck_modifier undecided [1, 3, 4]; 3 stuck_modifier shown [2, 3, 4]"
}

test "a text that takes AltGr for Ctrl+Alt is one finding, as a shortcut is" {
  entries = `{"none": "q", "Ctrl": "", "Alt": "", "Ctrl+Alt": "@"}`
  habits = Profile {
    ..samples.with_layouts(`{"us": {"Q": ` + entries + "}}", `["Ctrl", "Alt", "AltGr"]`),
    phantom: samples.with_phantom().phantom,
  }

  mistyped = `9 down Q; 9 app text "@"`
  expect cause("{us}; {alt_gr_down}; {mistyped}; {alt_gr_up}", habits) == "alt_gr_renamed"

  // The key ignores AltGr, so with Ctrl really down there's only Alt to blame.
  expect found("{us}; 0 down RightCtrl; {alt_gr_down}; {mistyped}", habits)
    == "6 stuck_modifier shown [6, 7]"
}

// The rest is a model of a tester on Windows, whose app knows just what's down but calls AltGr
// Ctrl+Alt.
table Finger | code: Str | label: Str | app_shows: Str {
  alt_gr     | "0xA5"    | "AltGr"    | "Ctrl+Alt"
  ctrl       | "0xA3"    | "Ctrl"     | "Ctrl"
  alt        | "0xA4"    | "Alt"      | "Alt"
  shift      | "0xA0"    | "Shift"    | "Shift"
}

// What the recorder's lists call AltGr.
table Name | text: Str {
  own      | "Ctrl+AltGr"
  other    | "Ctrl+Alt"
  both     | "Ctrl+Alt+AltGr"
}

type Move = toggle(Finger) | fire | type_text | list_keys | look_away

data Session { logs_each_key: Bool, first: List<Move>, more: u8, seed: u32 }

data Tester {
  listed_as: Name?,     // It's none if the recorder writes no lists.
  logs_each_key: Bool,  // The app writes `app holds` after every key event.
  source: Text = "system windows",
  time: Int = 0,
  down: List<Finger> = [],
  was_down: List<List<Finger>> = [],  // at each event
  misfires: List<Int> = [],           // the shortcuts that were fired while AltGr was down
  has_lost_alt_gr: Bool = false,      // It hasn't moved since the focus was lost.
  plain_misfires: Int = 0,            // those where the recording shows that it was down
}

fn Tester.write(edit self, event: Str) {
  @source += "\n{@time} {event}"
  @was_down.push(@down)
}

fn joined(names: [Str]) -> Text {
  if names.is_empty() { "none" } else { names.join("+") }
}

fn Tester.send(edit self, event: Str) {
  name = @listed_as else return @write(event)
  held = @down.map(finger => if finger == :alt_gr { name.text } else { finger.label })
  @write("{event} held={joined(held)}")
}

// `besides` is what the app holds apart from the fingers that are down.
fn Tester.log(edit self, besides: [Str]) {
  shown = @down.map(finger => finger.app_shows) + besides
  if @logs_each_key { @write("app holds {joined(shown)}") }
}

fn Tester.tap(edit self, reply: Str) {
  @send("down 0x51")
  @log(["Q"])
  if reply.starts_with("app shortcut") and @down.has(:alt_gr) {
    @misfires.push(@was_down.size)
    if not @has_lost_alt_gr or @listed_as is some(:own | :both) { @plain_misfires += 1 }
  }

  @write(reply)
  @send("up 0x51")
  @log([])
}

fn Tester.toggle(edit self, finger: Finger) {
  is_press = not @down.has(finger)
  direction = if is_press { "down" } else { "up" }
  @down.retain(it => it != finger)
  if finger == :alt_gr {
    @has_lost_alt_gr = false
    @write("{direction} 0xA2")
    @log([if is_press { "Ctrl" } else { "Alt" }])
  }

  if is_press { @down.push(finger) }
  @send("{direction} {finger.code}")
  @log([])
}

fn Tester.make(edit self, move: Move) {
  @time += 2000
  shown = @down.map(finger => finger.app_shows)
  match move {
    :toggle(finger) => @toggle(finger)
    :type_text if not @down.has(:ctrl) and not @down.has(:alt) => @tap(`app text "@"`)
    :fire | :type_text => @tap("app shortcut {joined(shown + ["Q"])}")
    :list_keys => @write("app holds {joined(shown)}")
    :look_away => {
      @has_lost_alt_gr = true
      @write("blur")
      @send("focus")
    }
  }
}

fn Session.play(self) -> (Tester, Analysis) {
  choices = Finger.all.map(it => Move.toggle(it)) + [:fire, :type_text, :list_keys, :look_away]
  listed_as: Name? = each(none, Name.own, Name.other, Name.both)
  var tester = Tester { listed_as, logs_each_key: @logs_each_key }
  var rng = random.new(@seed)
  for move in @first { tester.make(move) }
  for _ in 0..@more { tester.make(one_of(choices, edit rng)) }
  habits = profile.parse(samples.windows)
  (tester, analysis.analyze(recording.events_of(tester.source.lines(), habits), habits))
}

test "an app that calls AltGr Ctrl+Alt is blamed for its shortcuts alone, once each" (
  session: Session,
) {
  (tester, analyzed) = session.play()
  var counted = 0
  for finding in analyzed.findings.filter(it => it.certainty != :undecided) {
    // If the recording only shows that Alt was let go of, a misfire is put down to that.
    if is_stuck(finding, "Alt") {
      :stroke(index) = analyzed.rebuilt.roles[finding.at] else panic("it begins with a press")
      stroke = analyzed.rebuilt.strokes[index]
      expect stroke.unknown.has(:alt_gr) and stroke.replies.any(at => tester.misfires.has(at))
      expect not tester.was_down[finding.at].has(:alt)
      continue
    }

    expect finding.details[0] == "The app took AltGr for Ctrl+Alt."
    if finding.topic == :stuck_modifier {
      expect is_stuck(finding, "Ctrl")
      expect not tester.was_down[finding.at].has(:ctrl)
    }

    numbers = finding.details[1].words().filter_map(word => word.to_int())
    expect numbers.size == 2  // keys, and then shortcuts
    counted += numbers[1]
  }

  var wrong = 0
  for index, firing in analyzed.rebuilt.firings {
    stroke = analyzed.rebuilt.strokes[firing.stroke else panic("the app only answers presses")]
    if analyzed.verdicts[index] == :wrong_modifiers and not stroke.unknown.has(:alt_gr) {
      wrong += 1
    }
  }

  expect counted == wrong and counted == tester.plain_misfires

  // If the lists use its own name, the only doubt is over a real Ctrl or Alt that could be it.
  if tester.listed_as != Name.own { return }
  for finding in analyzed.findings.filter(it => it.certainty == :undecided) {
    down = tester.was_down[finding.at]
    if is_doubtful(finding, "Alt") {
      expect down.has(:alt) and (down.has(:alt_gr) or down.has(:ctrl))
    } else {
      expect is_doubtful(finding, "Ctrl")
      expect down.has(:ctrl) and not down.has(:alt_gr)
    }
  }
}

test "whatever the lists call AltGr, a misfire is never correct and no modifier is misread" (
  session: Session,
) {
  (tester, analyzed) = session.play()
  for index, firing in analyzed.rebuilt.firings {
    if tester.misfires.has(firing.at) {
      expect analyzed.verdicts[index] is :wrong_modifiers | :unverified
    } else {
      expect analyzed.verdicts[index] is :correct | :unverified
    }
  }

  for stroke in analyzed.rebuilt.strokes {
    for finger in Finger.all {
      if stroke.unknown.any(it => it.label == finger.label) { continue }
      expect stroke.down.any(it => it.label == finger.label)
        == tester.was_down[stroke.at].has(finger)
    }
  }
}
