// A model of a tester at a desk. It knows which keys are really down, and writes the recording that
// a system would. It's written from the systems' habits, and shares no logic with the analysis.

pub table Finger | windows: Str | macos: Str | x11: Str | modifier: Str {
  ctrl           | "0xA2"       | "59"       | "37"     | "Ctrl"
  alt            | "0xA4"       | "58"       | "64"     | "Alt"
  left_shift     | "0xA0"       | "56"       | "50"     | "Shift"
  right_shift    | "0xA1"       | "60"       | "62"     | "Shift"
  a              | "0x41"       | "0"        | "38"     | ""
  s              | "0x53"       | "1"        | "39"     | ""
}

pub type System = windows | macos | x11

// `toggle` presses a key that's up and releases one that's down. `accent` composes a character.
pub type Move = toggle(Finger) | hold | switch_window | accent

pub data Setup {
  system: System,
  lists_held: Bool,
  is_hasty: Bool,  // The tester types as soon as the focus is back.
  is_app_naive: Bool,  // It trusts the presses and releases that it's sent, even while composing.
  logs_each_key: Bool = false,  // The app writes `app holds` after every key event, and on focus.
}

// A finger's latest press or release, and whether the app was sent it.
pub data LastMove { finger: Finger, time: Int, was_sent: Bool }

// The truth about one line of the recording.
pub data Truth {
  held: List<Str>,      // the modifiers that were really down
  letters: List<Text>,  // and the other keys
  last_moves: List<LastMove>,
  looks_like_alt_gr: Bool,  // On Windows, Ctrl and Alt have been down since the focus came back.
  is_real_press: Bool = false,
  is_letter_down: Bool = false,  // a letter's press or repeat
  is_typing: Bool = false,       // The app types a letter that wasn't composed.
  is_mistyped: Bool = false,     // It isn't what the keys that were really down give.
  is_composing: Bool = false,
  false_modifiers: List<Str> = [],  // in a shortcut, those that weren't down
}

pub data Desk {
  setup: Setup,
  has_input_method: Bool = false,  // It reports each press of a letter as Process.
  // The app types capitals too, by Caps Lock and the Shift it believes in.
  has_layout: Bool = false,
  is_caps_lock_on: Bool = false,
  lines: List<Text> = [],
  truths: List<Truth> = [],
  time: Int = 0,
  down: List<Finger> = [],
  app_down: List<Finger> = [],
  last_moves: List<LastMove> = [],  // in order of time
  repeating: Finger? = none,
  last_down_time: Int = 0,
  is_handed_back: Bool = false,  // The held key outlasted its composition, and repeats as itself.
  is_focused: Bool = true,
}

pub fn Desk.make(edit self, move: Move) {
  @wait()
  match move {
    :toggle(finger) => if @down.has(finger) { @release(finger) } else { @press(finger) }
    :hold => @repeat()
    :switch_window => {
      @is_focused = not @is_focused
      @write(if @is_focused { "focus{@held_list(@down)}" } else { "blur" })
      if @is_focused { @log() }
      @time += 30
      @repeat()
      if not @setup.is_hasty {
        for _ in 0..10 { @wait() }
      }
    }
    :accent => if @is_focused and not @down.has(:a) { @compose() }
  }
}

pub fn Desk.select_layout(edit self) {
  @has_layout = true
  @write("layout us")
}

pub fn Desk.tap_caps_lock(edit self) {
  @wait()
  @is_caps_lock_on = not @is_caps_lock_on
  @repeating = none
  if not @is_focused { return }
  code = match @setup.system {
    :windows => "0x14"
    :macos => "57"
    :x11 => "66"
  }

  for direction in ["down", "up"] { @write("{direction} {code}{@held_list(@down)}") }
}

pub fn Desk.log_caps_lock(edit self) {
  @write("capslock {if @is_caps_lock_on { "on" } else { "off" }}")
}

// On macOS, Shift doesn't undo Caps Lock.
fn Desk.letter(self, finger: Finger, held: [Str]) -> Text {
  is_shifted = @has_layout and held.has("Shift")
  is_capital = is_shifted != @is_caps_lock_on or (is_shifted and @setup.system == :macos)
  if is_capital { finger.name.upper_ascii() } else { finger.name }
}

// A stand-in is judged by its silences, so one that's held repeats within Windows' second. It does
// so between two moves, since another press of a stand-in at the same instant is by rule an echo.
fn Desk.wait(edit self) {
  @time += 50
  if @has_input_method and @time - @last_down_time >= 850 { @repeat() }
  @time += 50
}

fn modifiers_in(fingers: [Finger]) -> List<Str> {
  ["Ctrl", "Alt", "Shift"].filter(name => fingers.any(finger => finger.modifier == name))
}

fn letters_in(fingers: [Finger]) -> List<Text> {
  fingers.filter(finger => finger.modifier == "").map(finger => finger.name.upper_ascii())
}

fn Desk.held_list(self, fingers: [Finger]) -> Text {
  names = modifiers_in(fingers)
  if not @setup.lists_held {
    ""
  } else if names.is_empty() {
    " held=none"
  } else {
    " held={names.join("+")}"
  }
}

fn Desk.write(edit self, event: Str) {
  @lines.push("{@time} {event}")
  held = modifiers_in(@down)
  is_back = event.starts_with("focus") or @truths.last()?.looks_like_alt_gr == true
  @truths.push(Truth {
    held,
    letters: letters_in(@down),
    last_moves: @last_moves,
    looks_like_alt_gr: @setup.system == :windows
      and is_back
      and held.has("Ctrl")
      and held.has("Alt"),
  })
}

fn Desk.last_truth(self) -> edit Truth { @truths[@truths.size - 1] }

// X11 lists the modifiers from before the event.
fn Desk.send(edit self, direction: Str, finger: Finger, before: [Finger], mark: Str = "") {
  (code, listed) = match @setup.system {
    :windows => (finger.windows, @held_list(@down))
    :macos => (finger.macos, @held_list(@down))
    :x11 => (finger.x11, @held_list(before))
  }

  is_process =
    @has_input_method and not @is_handed_back and direction == "down" and finger.modifier == ""
  reported = if is_process { "0xE5" } else { code }
  @write("{direction} {reported}{mark}{listed}")
  @app_down.retain(it => it != finger)
  if direction == "down" {
    @app_down.push(finger)
    @last_down_time = @time
    @last_truth().is_letter_down = finger.modifier == ""
  }
}

fn Desk.note_move(edit self, finger: Finger, was_sent: Bool) {
  @last_moves.retain(it => it.finger != finger)
  @last_moves.push(LastMove { finger, time: @time, was_sent })
}

fn Desk.press(edit self, finger: Finger, is_composing: Bool = false) {
  before = copy @down
  @down.push(finger)
  @repeating = finger
  @is_handed_back = false
  @note_move(finger, @is_focused)
  if not @is_focused { return }
  @send("down", finger, before)
  @last_truth().is_real_press = true
  @log()
  @answer(finger, is_composing)
}

fn Desk.release(edit self, finger: Finger) {
  before = copy @down
  @down.retain(it => it != finger)
  if @repeating == finger { @repeating = none }
  is_other_shift_down = finger.modifier == "Shift" and modifiers_in(@down).has("Shift")
  is_sent = @is_focused and not (@setup.system == :windows and is_other_shift_down)
  @note_move(finger, is_sent)
  if not is_sent { return }
  @send("up", finger, before)
  @log()
}

// Only the last key to go down repeats, and only Windows repeats a modifier.
fn Desk.repeat(edit self) {
  finger = @repeating else return
  if not @is_focused or (finger.modifier != "" and @setup.system != :windows) { return }
  if @setup.system == :x11 {
    @send("up", finger, @down)
    @log()
  }

  @send("down", finger, @down, if @setup.system == :macos { " repeat" } else { "" })
  @log()
  @answer(finger, false)
}

// A is pressed twice. The first press comes before the start, and on macOS the second comes after
// the end. With an input method, the second is held, unless S is too. No recording could say which
// of the two a later release belongs to.
fn Desk.compose(edit self) {
  @press(:a, true)
  @write("compose start")
  @time += 50
  @release(:a)
  @time += 50
  if @setup.system != :macos { @press(:a, true) }
  @write(`compose commit "ä"`)
  @write(`app text "ä"`)
  if @setup.system == :macos { @press(:a, true) }
  if @has_input_method and not @down.has(:s) { @is_handed_back = true } else { @release(:a) }
}

fn Desk.believed(self) -> List<Finger> {
  if @setup.is_app_naive { @app_down } else { @down }
}

fn Desk.log(edit self) {
  if not @setup.logs_each_key { return }
  names = modifiers_in(@believed()).map(name => Text(name)) + letters_in(@believed())
  @write("app holds {if names.is_empty() { "none" } else { names.join("+") }}")
}

fn Desk.answer(edit self, finger: Finger, is_composing: Bool) {
  if finger.modifier != "" or (is_composing and not @setup.is_app_naive) { return }
  believed = modifiers_in(@believed())
  if believed.has("Ctrl") or believed.has("Alt") {
    @write("app shortcut {believed.join("+")}+{finger.name.upper_ascii()}")
    real = modifiers_in(@down)
    @last_truth().false_modifiers = believed.filter(name => not real.has(name))
    @last_truth().is_composing = is_composing
  } else if not is_composing {
    real = modifiers_in(@down)
    typed = @letter(finger, believed)
    @write("app text \"{typed}\"")
    @last_truth().is_typing = true
    @last_truth().is_mistyped =
      typed != @letter(finger, real) or (@setup.system == :macos and real.has("Alt"))
  }
}
