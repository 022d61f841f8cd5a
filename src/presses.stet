// Tells a finger's presses from the ones that the system makes.
import ./history
import ./keyboard { State }
import ./profile { Milliseconds, Profile }
import ./recording { Event }

pub type Kind =
  | fresh
  | repeat
  | unsure  // It may be the repeat of a key that went down while we weren't looking.
  | echo    // a second copy of the press before it

pub type Move = pressed | released

// What's known when a key is reported to go down.
pub data Press {
  is_marked_repeat: Bool,
  state: State,                      // the key's state until now
  last_move: (Move, Milliseconds)?,  // the key's last event, and how long ago that was
  watched_ms: Milliseconds,          // how long the key has been in view, and silent
}

pub fn classify(press: Press, habits: Profile) -> Kind {
  // A repeat is never fresh, in any of the ways that a system reports one.
  claim if press.is_marked_repeat { result != :fresh }
  claim if habits.repeats is :unflagged(gap) | :paired(gap) {
    if press.state == :down or (press.state == :unknown and press.watched_ms <= gap) {
      result != :fresh
    }
  }

  claim if habits.repeats is :paired(gap) and press.last_move is some((:released, ago)) {
    if ago <= gap { result != :fresh }
  }

  // An unmarked press of a key that's up is fresh, unless it's hard on the heels of the last event.
  claim if not press.is_marked_repeat and press.state == :up {
    result == :fresh
      or (press.last_move is some((:released, ago))
        and habits.repeats is :paired(gap)
        and ago <= gap)
      or (press.last_move is some((:pressed, ago)) and is_within(ago, habits.echo_within_ms))
  }

  if press.last_move is some((:pressed, ago)) and is_within(ago, habits.echo_within_ms) {
    return :echo
  }

  if press.is_marked_repeat { return :repeat }
  match habits.repeats {
    :flagged => :fresh  // If the key seemed to be down already, its release was lost.
    :paired(gap) if press.last_move is some((:released, ago)) and ago <= gap => :repeat
    :paired(gap) | :unflagged(gap) => match press.state {
      :up => :fresh
      :down => :repeat
      // A key that was held all along would have repeated by now.
      :unknown => if press.watched_ms > gap { :fresh } else { :unsure }
    }
  }
}

// A habit with no time is one that the system doesn't have.
pub fn is_within(elapsed: Int, limit: Milliseconds?) -> Bool {
  limit is some(most) and elapsed <= most
}

// Whether the system made this event up, as Windows makes up a Ctrl ahead of each AltGr.
pub fn is_phantom(events: [Event], at: Size, habits: Profile) -> Bool {
  claim result == history.is_made_up(events, at, habits)

  phantom = habits.phantom else return false
  event = events[at]
  if event.key() != phantom.key { return false }
  next = next_key_event(events, at) else return false
  next.key() == phantom.before
    and (next.action is :up(_)) == (event.action is :up(_))
    and next.time - event.time <= phantom.within_ms
}

// Whether this is the release in a paired repeat, which the system sends while the key stays down.
pub fn is_half_of_repeat(events: [Event], at: Size, habits: Profile) -> Bool {
  :paired(gap) = habits.repeats else return false
  :up(key) = events[at].action else return false
  next = next_key_event(events, at) else return false
  next.action is :down(pressed, _)
    and (pressed == key or (key is :ordinary(_) and habits.stand_ins.has(pressed)))
    and next.time - events[at].time <= gap
}

fn next_key_event(events: [Event], at: Size) -> read Event? {
  events[at + 1..].first_where(later => later.key() is not none)
}
