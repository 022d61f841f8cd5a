// What the evidence so far says about the real keyboard.
import ./keys { Key, Modifier }
import ./profile { Profile }
import ./recording { Event }

pub type State = up | down | unknown

pub type Keyboard {
  // A modifier's `either` entry is down while one of its keys is, and we can't tell which.
  states: Map<Key, State> = Map(),
  // Whether the keys with no entry are unknown. Until the focus is first lost, they're up.
  has_forgotten: Bool = false,
  pub readonly is_focused: Bool = true,
  // Between a phantom's press or release and the one that it was made up for.
  pub readonly is_halfway: Bool = false,
}

pub fn Keyboard.new() -> Keyboard { Keyboard {} }

// Asked about `either` side of a modifier, it's down if one key is, and up only if both are.
pub fn Keyboard.state(self, key: Key) -> State {
  :modifier(modifier, :either) = key else return @entry(key)
  left = @entry(:modifier(modifier, :left))
  right = @entry(:modifier(modifier, :right))
  if left == :down or right == :down or @entry(key) == :down { return :down }
  if left == :up and right == :up { :up } else { :unknown }
}

fn Keyboard.entry(self, key: Key) -> State {
  @states.get(key) else if @has_forgotten { :unknown } else { :up }
}

// An event is evidence about the key that moved and its twin on the other side. If it lists the
// held modifiers, it's evidence about every modifier too.
spec fn is_evidence(event: Event, key: Key) -> Bool {
  (key is :modifier(_, _) and event.held is not none)
    or ((event.action is :down(moved, _) | :up(moved)) and are_twins(moved, key))
}

spec fn are_twins(a: Key, b: Key) -> Bool {
  a == b or (a is :modifier(first, _) and b is :modifier(second, _) and first == second)
}

pub fn Keyboard.observe(edit self, event: Event, habits: Profile) {
  // Losing the focus makes every key unknown, and only evidence makes one known again.
  claim if event.action is :blur and event.held is none {
    every key: Key { @state(key) == :unknown }
  }

  claim every key: Key {
    if (old self).state(key) == :unknown and not is_evidence(event, key) { @state(key) == :unknown }
  }

  // A key is never taken for released without evidence.
  claim every key: Key {
    if @state(key) == :up { (old self).state(key) == :up or is_evidence(event, key) }
  }

  // A stand-in is unknown after each of its presses.
  claim if event.action is :down(key, _) and key is :ordinary(_) and habits.stand_ins.has(key) {
    @state(key) == :unknown
  }

  // Gaining the focus twice means that a loss went unrecorded.
  if event.action is :blur or (event.action is :focus and @is_focused) { @forget() }
  if event.action is :blur | :focus { @is_focused = event.action is :focus }
  if event.action is :down(_, _) | :up(_) { @is_halfway = false }

  if habits.held_is_from == :before { @read_held(event, habits) }
  if event.action is :down(key, _) { @press(key, habits) }
  if event.action is :up(key) { @release(key, habits) }
  if habits.held_is_from == :after { @read_held(event, habits) }

  if habits.releases_hidden_by.any(modifier => @state(:modifier(modifier, :either)) == :down) {
    @doubt_ordinary_keys()
  }
}

// A phantom's event comes here and not to `observe`, since no real key moved.
pub fn Keyboard.observe_phantom(edit self) { @is_halfway = true }

fn Keyboard.forget(edit self) {
  @states.clear()
  @has_forgotten = true
}

// No release is to be expected for a stand-in, so nothing would tell how long it stays down.
fn Keyboard.press(edit self, key: Key, habits: Profile) {
  is_stand_in = habits.stand_ins.has(key)
  @states[key] = if is_stand_in { :unknown } else { :down }
  if is_stand_in and key is :modifier(modifier, :either) { @set_both(modifier, :unknown) }
}

fn Keyboard.release(edit self, key: Key, habits: Profile) {
  @states[key] = :up
  :modifier(modifier, side) = key else return
  @states[:modifier(modifier, :either)] = :up
  if side == :either or habits.one_release_for.has(modifier) { @set_both(modifier, :up) }
}

fn Keyboard.set_both(edit self, modifier: Modifier, state: State) {
  @states[:modifier(modifier, :left)] = state
  @states[:modifier(modifier, :right)] = state
}

fn Keyboard.read_held(edit self, event: Event, habits: Profile) {
  claim every name: Text { @entry(:ordinary(name)) == (old self).entry(:ordinary(name)) }
  claim if event.held is none { identical(self, old self) }

  held = event.held else return
  for modifier in Modifier.all {
    invariant every name: Text { @entry(:ordinary(name)) == (old self).entry(:ordinary(name)) }

    either = Key.modifier(modifier, :either)
    if not held.has(modifier) {
      @release(either, habits)
    } else if @state(either) != :down and not @may_be_phantom(modifier, held, event, habits) {
      if @state(either) == :up { @set_both(modifier, :unknown) }
      @states[either] = :down
    }
  }
}

// A system that makes up a press of Ctrl for AltGr lists Ctrl as held too, which proves nothing.
fn Keyboard.may_be_phantom(
  self,
  modifier: Modifier,
  held: [Modifier],
  event: Event,
  habits: Profile,
) -> Bool {
  phantom = habits.phantom else return false
  is_cause_held = phantom.before.as_modifier() is some(cause) and held.has(cause)
  phantom.key.as_modifier() == modifier
    and (@is_halfway or is_cause_held or event.key() == phantom.before)
}

fn Keyboard.doubt_ordinary_keys(edit self) {
  claim every key: Key {
    @entry(key)
      == if key is :ordinary(_) and (old self).entry(key) == :down {
        :unknown
      } else {
        (old self).entry(key)
      }
  }

  for key, edit state in @states {
    if key is :ordinary(_) and state == :down { state = :unknown }
  }
}
