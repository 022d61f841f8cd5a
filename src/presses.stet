// Tells a finger's presses from the ones that the system makes.
import ./gestures { At }
import ./history
import ./keyboard { Keyboard, State }
import ./keys { Key }
import ./profile { Milliseconds, Profile }
import ./recording { Event }

pub type Kind =
  | fresh
  | repeat
  | unsure  // It may be the repeat of a key that went down while we weren't looking.
  | echo    // a second copy of the press before it

pub type Move = pressed | released

// Remembers what it takes to classify the next press.
pub type Classifier {
  pub readonly events: [Event],
  pub readonly habits: read Profile,
  last_moves: Map<Key, (Move, Milliseconds)> = Map(),
  last_ordinary_move: At? = none,  // the latest press or release of a key that isn't a modifier
  focus_time: Milliseconds = 0,
}

pub fn Classifier.new(events: [Event], habits: Profile) -> Classifier {
  Classifier { events, habits }
}

// It has observed the events before `at`.
pub spec fn Classifier.has_read(self, at: Int) -> Bool {
  @focus_time == history.focus_time(@events, at)
    and @last_ordinary_move == history.last_ordinary_move(@events, at)
    and every key: Key {
      @last_moves.get(key) == history.last_move(@events, at, key, @habits)
    }
}

pub fn Classifier.observe(edit self, at: At, is_made_up: Bool) {
  event = @events[at]
  if event.action is :down(:ordinary(_), _) | :up(:ordinary(_)) { @last_ordinary_move = at }
  if is_made_up { return }
  match event.action {
    :down(key, _) => @last_moves[key] = (:pressed, event.time)
    :up(key) => @last_moves[key] = (:released, event.time)
    :focus => @focus_time = event.time
    else => {}
  }
}

// Neither this nor the keyboard has observed the press yet. `last_end` is where the latest
// composition ended, if it has.
pub fn Classifier.kind_of(
  self,
  at: At,
  key: Key,
  is_marked_repeat: Bool,
  board: Keyboard,
  last_end: At?,
) -> Kind {
  proved require @has_read(at), identical(history.keyboard_at(@events, at, @habits), some(board))
  proved require is_end_since(last_end, history.last_end(@events, at, @habits))
  proved require at < @events.size and @events[at].action == :down(key, is_marked_repeat)
  claim if history.looks_like_repeat(@events, at, @habits) { result != :fresh }
  claim if history.is_plainly_new(@events, at, @habits) { result == :fresh }
  claim if history.has_focus(@events, at) and not history.is_made_up(@events, at, @habits) {
    history.is_keystroke(@events, at, @habits) == (result != :echo)
  }

  proof history.keyboard_agrees(@events, at, key, @habits)
  press = @press(@events[at], key, is_marked_repeat, board, last_end)
  prove @last_moves.get(key) == history.last_move(@events, at, key, @habits)
  prove if history.may_be_down(@events, at, key, @habits)
      and not keyboard.shows_release(@events[at], key, @habits) {
    press.state != :up
  }

  classify(press, @habits)
}

// If the events show that a composition has ended, `end` is there or later.
pub spec fn is_end_since(end: At?, shown: Int?) -> Bool {
  since = shown else return true
  end is some(at) and at >= since
}

fn Classifier.press(
  self,
  event: Event,
  key: Key,
  is_marked_repeat: Bool,
  board: Keyboard,
  last_end: At?,
) -> Press {
  last = @last_moves.get(key)
  was_listed_as_up = @habits.held_is_from == :before
    and event.held is some(held)
    and key is :modifier(modifier, _)
    and board.is_listed_as_up(modifier, held, @habits)

  var press = Press {
    is_marked_repeat,
    state: if was_listed_as_up { :up } else { board.state(key) },
    last_move: last.map(((move, time)) => (move, event.time - time)),
    watched_ms: event.time - max(@focus_time, last.map(((_, time)) => time) else 0),
  }

  if press.state != :down and @possible_sighting(key, last_end) is some(time) {
    press.state = :unknown
    press.watched_ms = min(press.watched_ms, event.time - time)
  }

  // It's no echo if its release came between, under the real key's code.
  if last is some((:pressed, _)) and @may_end_pair(event, key) { press.last_move = none }
  press
}

fn Classifier.may_end_pair(self, event: Event, key: Key) -> Bool {
  @habits.repeats is :paired(gap)
    and key is :ordinary(_)
    and @habits.stand_ins.has(key)
    and @last_ordinary_move is some(at)
    and @events[at].action is :up(_)
    and event.time - @events[at].time <= gap
}

// The time of the latest ordinary key's event, if that may have been this key under another code.
fn Classifier.possible_sighting(self, key: Key, last_end: At?) -> Milliseconds? {
  at = try @last_ordinary_move
  is_possible = match @events[at].action {
    // A key that's held past the end of a composition goes on repeating as itself.
    :down(other, _) =>
      @habits.stand_ins.has(other) and key is :ordinary(_) and last_end is some(end) and end > at
    // The release in a stand-in's paired repeat has the real key's code.
    else => @habits.stand_ins.has(key) and @habits.repeats is :paired(_)
  }

  if is_possible { @events[at].time } else { none }
}

// What's known when a key is reported to go down.
data Press {
  is_marked_repeat: Bool,
  state: State,                      // the key's state until now
  last_move: (Move, Milliseconds)?,  // the key's last event, and how long ago that was
  watched_ms: Milliseconds,          // how long the key has been in view, and silent
}

fn classify(press: Press, habits: Profile) -> Kind {
  // A repeat is never fresh, in any of the ways that a system reports one.
  claim if press.is_marked_repeat { result != :fresh }
  claim if habits.repeats is :unflagged(gap) | :paired(gap) {
    if press.state == :down or (press.state == :unknown and press.watched_ms <= gap) {
      result != :fresh
    }
  }

  claim if habits.repeats is :paired(gap) and press.last_move is some((:released, ago)) {
    if ago <= gap { result != :fresh }
  }

  // An unmarked press of a key that's up is fresh, unless it's hard on the heels of the last event.
  claim if not press.is_marked_repeat and press.state == :up {
    result == :fresh
      or (press.last_move is some((:released, ago))
        and habits.repeats is :paired(gap)
        and ago <= gap)
      or (press.last_move is some((:pressed, ago)) and is_within(ago, habits.echo_within_ms))
  }

  if press.last_move is some((:pressed, ago)) and is_within(ago, habits.echo_within_ms) {
    return :echo
  }

  if press.is_marked_repeat { return :repeat }
  match habits.repeats {
    :flagged => :fresh  // If the key seemed to be down already, its release was lost.
    :paired(gap) if press.last_move is some((:released, ago)) and ago <= gap => :repeat
    :paired(gap) | :unflagged(gap) => match press.state {
      :up => :fresh
      :down => :repeat
      // A key that was held all along would have repeated by now.
      :unknown => if press.watched_ms > gap { :fresh } else { :unsure }
    }
  }
}

// A habit with no time is one that the system doesn't have.
pub fn is_within(elapsed: Int, limit: Milliseconds?) -> Bool {
  limit is some(most) and elapsed <= most
}

// Whether the system made this event up, as Windows makes up a Ctrl ahead of each AltGr.
pub fn is_phantom(events: [Event], at: At, habits: Profile) -> Bool {
  claim result == history.is_made_up(events, at, habits)

  phantom = habits.phantom else return false
  event = events[at]
  if event.key() != phantom.key { return false }
  next = next_key_event(events, at) else return false
  next.key() == phantom.before
    and (next.action is :up(_)) == (event.action is :up(_))
    and next.time - event.time <= phantom.within_ms
}

// Whether this is the release in a paired repeat, which the system sends while the key stays down.
pub fn is_half_of_repeat(events: [Event], at: At, habits: Profile) -> Bool {
  :paired(gap) = habits.repeats else return false
  :up(key) = events[at].action else return false
  next = next_key_event(events, at) else return false
  next.action is :down(pressed, _)
    and (pressed == key or (key is :ordinary(_) and habits.stand_ins.has(pressed)))
    and next.time - events[at].time <= gap
}

fn next_key_event(events: [Event], at: At) -> read Event? {
  events[at + 1..].first_where(later => later.key() is not none)
}
