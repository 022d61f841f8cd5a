// What a recording says, in terms for claims. Each looks back from the event at `at`, and so needs
// none of the state that the analysis carries forward.
import ./gestures { Role }
import ./keyboard { Keyboard, hides_release, is_press, shows_release }
import ./keys { Key }
import ./layouts { CapsLock }
import ./presses { Move }
import ./profile { Milliseconds, Profile }
import ./recording { Event }

// The event came at this time or later.
pub spec fn is_from(events: [Event], at: Int, time: Int) -> Bool {
  events.get(at) is some(event) and event.time >= time
}

// The event is a phantom's.
pub spec fn is_made_up(events: [Event], at: Int, habits: Profile) -> Bool {
  opaque
  phantom = habits.phantom else return false
  event = events.get(at) else return false
  next = events[at + 1..].first_where(it => it.action is :down(_, _) | :up(_)) else return false
  next.time - event.time <= phantom.within_ms and match (event.action, next.action) {
    (:down(key, _), :down(cause, _)) | (:up(key), :up(cause)) =>
      key == phantom.key and cause == phantom.before
    else => false
  }
}

// The keyboard that has observed each earlier event. It's only none if memory would run out.
pub spec fn keyboard_at(events: [Event], at: Int, habits: Profile) -> Keyboard? {
  event = events.get(at - 1) else return Keyboard.new()
  before = try keyboard_at(events, at - 1, habits)
  before.after(event, is_made_up(events, at - 1, habits), habits)
}

pub spec fn last_move(
  events: [Event],
  at: Int,
  key: Key,
  habits: Profile,
) -> (Move, Milliseconds)? {
  event = try events.get(at - 1)
  if not is_made_up(events, at - 1, habits) {
    if is_press(event, key) { return (:pressed, event.time) }
    if event.action is :up(moved) and moved == key { return (:released, event.time) }
  }

  last_move(events, at - 1, key, habits)
}

// The position of the latest press or release of a key that isn't a modifier.
pub spec fn last_ordinary_move(events: [Event], at: Int) -> Int? {
  claim if result is some(found) { 0 <= found < at and found < events.size }

  event = try events.get(at - 1)
  if event.action is :down(:ordinary(_), _) | :up(:ordinary(_)) { return at - 1 }
  last_ordinary_move(events, at - 1)
}

pub spec fn focus_time(events: [Event], at: Int) -> Int {
  event = events.get(at - 1) else return 0
  if event.action is :focus { event.time } else { focus_time(events, at - 1) }
}

// The key was pressed, or the focus was lost, and nothing has shown a release since.
pub spec fn may_be_down(events: [Event], at: Int, key: Key, habits: Profile) -> Bool {
  event = events.get(at - 1) else return false
  if not is_made_up(events, at - 1, habits) {
    if shows_release(event, key, habits) { return false }
    if is_press(event, key) { return true }
    if event.action is :blur or (event.action is :focus and has_focus(events, at - 1)) {
      return true
    }
  }

  may_be_down(events, at - 1, key, habits)
}

// The events rule out that the key is down, on either side if it's a modifier.
pub spec fn is_known_up(events: [Event], at: Int, family: Key, habits: Profile) -> Bool {
  opaque
  every key: Key {
    key.family() != family or not may_be_down(events, at, key, habits)
  }
}

// The key was pressed, and nothing since has shown a release or could have hidden one.
pub spec fn is_left_down(events: [Event], at: Int, key: Key, habits: Profile) -> Bool {
  event = events.get(at - 1) else return false
  if not is_made_up(events, at - 1, habits) {
    if shows_release(event, key, habits) or hides_release(event, key, habits) { return false }
    if is_press(event, key) { return true }
  }

  is_left_down(events, at - 1, key, habits)
}

pub spec fn has_focus(events: [Event], at: Int) -> Bool {
  event = events.get(at - 1) else return true
  if event.action is :blur | :focus { event.action is :focus } else { has_focus(events, at - 1) }
}

// The position of the latest `layout` line.
pub spec fn last_layout(events: [Event], at: Int) -> Int? {
  claim if result is some(line) { 0 <= line < events.size }

  event = try events.get(at - 1)
  if event.action is :layout(_) { at - 1 } else { last_layout(events, at - 1) }
}

// What the latest `capslock` line said, unless the focus or the key has moved since.
pub spec fn caps_lock_at(events: [Event], at: Int) -> CapsLock {
  event = events.get(at - 1) else return :unknown
  match event.action {
    :caps_lock(is_on) => if is_on { :on } else { :off }
    :blur | :focus => :unknown
    :down(:ordinary("CapsLock"), _) | :up(:ordinary("CapsLock")) => :unknown
    else => caps_lock_at(events, at - 1)
  }
}

// The system could have sent this press for a key that was only being held.
pub spec fn looks_like_repeat(events: [Event], at: Int, habits: Profile) -> Bool {
  opaque
  event = events.get(at) else return false
  :down(key, is_marked_repeat) = event.action else return false
  last = last_move(events, at, key, habits)
  if is_marked_repeat or is_paired_stand_in(events, at, habits) { return true }
  :unflagged(gap) | :paired(gap) = habits.repeats else return false
  if outlasts_composition(events, at, gap, habits) { return true }
  has_just_moved = last is some((_, time)) and event.time - time <= gap
  if habits.repeats is :paired(_) and last is some((:released, _)) and has_just_moved {
    return true
  }

  if shows_release(event, key, habits) { return false }
  is_left_down(events, at, key, habits)
    or (may_be_down(events, at, key, habits)
      and (has_just_moved or event.time - focus_time(events, at) <= gap))
}

// It's a stand-in's press, and pairs with a release that has the real key's code.
pub spec fn is_paired_stand_in(events: [Event], at: Int, habits: Profile) -> Bool {
  habits.repeats is :paired(gap)
    and is_stand_in_press(events, at, habits)
    and last_ordinary_move(events, at) is some(release)
    and events[release].action is :up(_)
    and events[at].time - events[release].time <= gap
}

pub spec fn is_stand_in_press(events: [Event], at: Int, habits: Profile) -> Bool {
  events.get(at) is some(event)
    and event.action is :down(key, _)
    and key is :ordinary(_)
    and habits.stand_ins.has(key)
}

// A composition ended on a stand-in, and this press may be the same key going on as itself.
pub spec fn outlasts_composition(events: [Event], at: Int, gap: Int, habits: Profile) -> Bool {
  events.get(at) is some(event)
    and event.action is :down(:ordinary(_), _)
    and last_ordinary_move(events, at) is some(press)
    and is_stand_in_press(events, press, habits)
    and last_end(events, at, habits) is some(end)
    and end > press
    and event.time - events[press].time <= gap
}

// Where the latest composition ended, if it has. A commit with no start doesn't count if it could
// be an echo.
pub spec fn last_end(events: [Event], at: Int, habits: Profile) -> Int? {
  claim if result is some(end) { end < at and not is_composing(events, at) }

  event = try events.get(at - 1)
  match event.action {
    :start | :update(_) => none
    :cancel if is_unfinished(events, at - 1) => at - 1
    :commit(_) if is_composing(events, at - 1) => at - 1
    :commit(_) if habits.echo_within_ms is none => at - 1
    else => last_end(events, at - 1, habits)
  }
}

// It's a press of an ordinary key that was up, and neither a repeat nor a stand-in puts it in
// doubt.
pub spec fn is_plainly_new(events: [Event], at: Int, habits: Profile) -> Bool {
  opaque
  events.get(at) is some(event)
    and event.action is :down(key, _)
    and key is :ordinary(_)
    and not may_be_down(events, at, key, habits)
    and not looks_like_repeat(events, at, habits)
    and not is_stand_in_press(events, at, habits)
    and not (last_ordinary_move(events, at) is some(last)
      and is_stand_in_press(events, last, habits))
}

// A press that reached the app, and that the system neither made up nor copied.
pub spec fn is_keystroke(events: [Event], at: Int, habits: Profile) -> Bool {
  opaque
  event = events.get(at) else return false
  :down(key, _) = event.action else return false
  is_echo = last_move(events, at, key, habits) is some((:pressed, time))
    and habits.echo_within_ms is some(most)
    and event.time - time <= most
    and not is_paired_stand_in(events, at, habits)

  has_focus(events, at) and not is_made_up(events, at, habits) and not is_echo
}

// The position of the latest keystroke since the window gained the focus.
pub spec fn last_keystroke(events: [Event], at: Int, habits: Profile) -> Int? {
  event = try events.get(at - 1)
  if event.action is :focus { return none }
  if is_keystroke(events, at - 1, habits) { return at - 1 }
  last_keystroke(events, at - 1, habits)
}

pub spec fn is_composing(events: [Event], at: Int) -> Bool {
  event = events.get(at - 1) else return false
  match event.action {
    :start | :update(_) => true
    :commit(_) | :cancel | :focus => false
    else => is_composing(events, at - 1)
  }
}

// A composition has started, and nothing has ended it, wherever the focus has been since.
pub spec fn is_unfinished(events: [Event], at: Int) -> Bool {
  claim result or not is_composing(events, at)

  event = events.get(at - 1) else return false
  match event.action {
    :start | :update(_) => true
    :commit(_) | :cancel => false
    else => is_unfinished(events, at - 1)
  }
}

// The position of the latest keystroke that isn't a modifier's.
pub spec fn last_ordinary_keystroke(events: [Event], at: Int, habits: Profile) -> Int? {
  if events.get(at - 1) is none { return none }
  if is_ordinary_keystroke(events, at - 1, habits) { return at - 1 }
  last_ordinary_keystroke(events, at - 1, habits)
}

pub spec fn is_ordinary_keystroke(events: [Event], at: Int, habits: Profile) -> Bool {
  events.get(at) is some(event)
    and event.action is :down(:ordinary(_), _)
    and is_keystroke(events, at, habits)
}

pub spec fn ordinary_keystrokes_since_focus(events: [Event], at: Int, habits: Profile) -> Int {
  claim result >= 0

  event = events.get(at - 1) else return 0
  if event.action is :focus { return 0 }
  earlier = ordinary_keystrokes_since_focus(events, at - 1, habits)
  if is_ordinary_keystroke(events, at - 1, habits) { earlier + 1 } else { earlier }
}

// A composition started, or showed that it had outlasted a loss of focus, within `compose_lead_ms`
// of this press, and before any other key's. It may show that later, if this is the one ordinary
// keystroke since the focus came back.
pub spec fn has_led_composition(events: [Event], at: Int, press: Int, habits: Profile) -> Bool {
  claim if result { press < at }

  event = events.get(at - 1) else return false
  pressed = events.get(press) else return false
  is_sign = event.action is :start | :update(_) | :commit(_)
    or (event.action is :cancel and is_unfinished(events, at - 1))
  is_start = is_sign and not is_composing(events, at - 1)
  is_soon = habits.compose_lead_ms is some(most) and event.time - pressed.time <= most
  is_resumed = event.action is not :start
    and is_unfinished(events, at - 1)
    and ordinary_keystrokes_since_focus(events, at - 1, habits) == 1
  press < at
    and ((is_start
        and (is_soon or is_resumed)
        and last_ordinary_keystroke(events, at - 1, habits) == press)
      or has_led_composition(events, at - 1, press, habits))
}

// When the latest composition ended, if no ordinary keystroke has come since. `roles` has one for
// each earlier event, and only says which commits were copies.
pub spec fn unanswered_end(events: [Event], roles: [Role], habits: Profile) -> Int? {
  at = roles.size - 1
  event = try events.get(at)
  if event.action is :commit(_) and roles[at] != :echo { return event.time }
  if event.action is :cancel and is_unfinished(events, at) { return event.time }
  if is_ordinary_keystroke(events, at, habits) { return none }
  unanswered_end(events, roles[..at], habits)
}

// The keystroke came during a composition, or just before its start or just after its end.
pub spec fn is_consumed(events: [Event], roles: [Role], press: Int, habits: Profile) -> Bool {
  is_composing(events, press)
    or has_led_composition(events, roles.size, press, habits)
    or (0 <= press <= roles.size and trails_composition(events, roles[..press], habits))
}

pub spec fn trails_composition(events: [Event], roles: [Role], habits: Profile) -> Bool {
  opaque
  is_ordinary_keystroke(events, roles.size, habits)
    and unanswered_end(events, roles, habits) is some(time)
    and habits.compose_tail_ms is some(most)
    and events[roles.size].time - time <= most
}

// The focus came back to an unfinished composition, and this is the one keystroke of an ordinary
// key from then until `at`. Nothing has been heard of the composition meanwhile.
pub spec fn is_lone_key(events: [Event], focus: Int, press: Int, at: Int, habits: Profile) -> Bool {
  0 <= focus < press < at <= events.size
    and events[focus].action is :focus
    and is_unfinished(events, focus)
    and every between in focus + 1..at {
      events[between].action is not :focus | :start | :update(_) | :commit(_) | :cancel
        and is_ordinary_keystroke(events, between, habits) == (between == press)
    }
}

// The tester came back to an unfinished composition, and ended it with just this key.
pub spec fn ends_composition_alone(events: [Event], press: Int, habits: Profile) -> Bool {
  opaque
  any focus: Int, end: Int {
    is_lone_key(events, focus, press, end, habits)
      and events.get(end) is some(event)
      and event.action is :commit(_) | :cancel
  }
}

pub proof fn lone_keys_are_consumed(events: [Event], habits: Profile) {
  claim every press: Int {
    if ends_composition_alone(events, press, habits) {
      has_led_composition(events, events.size, press, habits)
    }
  }

  prove every focus: Int, press: Int, end: Int {
    if is_lone_key(events, focus, press, end, habits)
        and events.get(end) is some(event)
        and event.action is :commit(_) | :cancel {
      has_led_composition(events, events.size, press, habits)
    }
  } by {
    lone_key_is_counted(events, focus, press, end, end, habits)
  }
}

proof fn lone_key_is_counted(
  events: [Event],
  focus: Int,
  press: Int,
  at: Int,
  end: Int,
  habits: Profile,
) {
  require is_lone_key(events, focus, press, end, habits), focus < at <= end
  claim is_unfinished(events, at) and not is_composing(events, at)
  claim ordinary_keystrokes_since_focus(events, at, habits) == if at > press { 1 } else { 0 }
  claim at <= press or last_ordinary_keystroke(events, at, habits) == press

  if at > focus + 1 {
    lone_key_is_counted(events, focus, press, at - 1, end, habits)
  }
}

pub proof fn focus_agrees(events: [Event], at: Int, habits: Profile) {
  claim if keyboard_at(events, at, habits) is some(board) {
    board.is_focused == has_focus(events, at)
  }
}

// The keyboard's states are those that the events show.
pub proof fn keyboard_agrees(events: [Event], at: Int, key: Key, habits: Profile) {
  claim if keyboard_at(events, at, habits) is some(board) {
    if may_be_down(events, at, key, habits) {
      board.state(key) != :up
    } else {
      key is :modifier(_, _)
        or (board.state(key) == :up
          and last_move(events, at, key, habits) is not some((:pressed, _)))
    }
  }

  claim if keyboard_at(events, at, habits) is some(board)
      and is_left_down(events, at, key, habits) {
    board.state(key) == :down
  }

  focus_agrees(events, at - 1, habits)
  if 0 < at <= events.size { keyboard_agrees(events, at - 1, key, habits) }
}

pub proof fn up_is_known(events: [Event], at: Int, family: Key, habits: Profile) {
  claim if keyboard_at(events, at, habits) is some(board) and board.state(family) == :up {
    is_known_up(events, at, family, habits)
  }

  if keyboard_at(events, at, habits) is some(board) {
    prove every key: Key {
      board.state(key) != :up or not may_be_down(events, at, key, habits)
    } by {
      keyboard_agrees(events, at, key, habits)
    }
  }
}
