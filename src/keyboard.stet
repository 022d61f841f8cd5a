// What the evidence so far says about the real keyboard.
import ./keys { Key, Modifier, Side }
import ./profile { Profile }
import ./recording { Event }

pub type State = up | down | unknown

pub type Keyboard {
  // A modifier's `either` entry is down while one of its keys is, and we can't tell which.
  states: Map<Key, State> = Map(),
  // Whether the keys with no entry are unknown. Until the focus is first lost, they're up.
  has_forgotten: Bool = false,
  pub readonly is_focused: Bool = true,
  // Between a phantom's press or release and the one that it was made up for.
  pub readonly is_halfway: Bool = false,
}

pub fn Keyboard.new() -> Keyboard { Keyboard {} }

// Asked about `either` side of a modifier, it's down if one key is, and up only if both are.
pub fn Keyboard.state(self, key: Key) -> State {
  :modifier(modifier, :either) = key else return @entry(key)
  left = @entry(:modifier(modifier, :left))
  right = @entry(:modifier(modifier, :right))
  if left == :down or right == :down or @entry(key) == :down { return :down }
  if left == :up and right == :up { :up } else { :unknown }
}

fn Keyboard.entry(self, key: Key) -> State {
  @states.get(key) else if @has_forgotten { :unknown } else { :up }
}

// An event is evidence about the key that moved and its twin on the other side. If it lists the
// held modifiers, it's evidence about every modifier too.
spec fn is_evidence(event: Event, key: Key) -> Bool {
  (key is :modifier(_, _) and event.held is not none)
    or ((event.action is :down(moved, _) | :up(moved)) and are_twins(moved, key))
}

// A release of the key or its twin, or for a modifier, a list that leaves it out.
pub spec fn shows_release(event: Event, key: Key, habits: Profile) -> Bool {
  (event.action is :up(moved) and are_twins(moved, key))
    or (key is :modifier(modifier, _)
      and event.held is some(held)
      and not may_name(held, modifier, habits))
}

spec fn may_name(held: [Modifier], modifier: Modifier, habits: Profile) -> Bool {
  held.has(modifier)
    or (modifier == :alt_gr
      and habits.makes_up_ctrl_for_alt_gr()
      and held.has(:ctrl)
      and held.has(:alt))
}

// After such an event, the key may have been released unseen.
pub spec fn hides_release(event: Event, key: Key, habits: Profile) -> Bool {
  event.action is :blur | :focus
    or (event.action is :down(moved, _) and habits.stand_ins.has(moved) and are_twins(moved, key))
    or (key is :ordinary(_) and not habits.releases_hidden_by.is_empty())
}

pub spec fn is_press(event: Event, key: Key) -> Bool {
  event.action is :down(moved, _) and moved == key
}

spec fn are_twins(a: Key, b: Key) -> Bool {
  a == b or (a is :modifier(first, _) and b is :modifier(second, _) and first == second)
}

// A code with no side isn't a second key.
spec fn is_only_key(modifier: Modifier, side: Side, habits: Profile) -> Bool {
  every _, key in habits.keys {
    if key is :modifier(other, other_side) and other == modifier {
      other_side == side or other_side == :either
    }
  }
}

pub spec fn Keyboard.stays_up(self, event: Event, key: Key) -> Bool {
  @state(key) == :up and match event.action {
    :down(moved, _) => moved != key
    :blur => false
    :focus => not @is_focused
    else => true
  }
}

pub fn Keyboard.observe(edit self, event: Event, habits: Profile) {
  // Losing the focus makes every key unknown, and only evidence makes one known again.
  claim if event.action is :blur and event.held is none {
    every key: Key { @state(key) == :unknown }
  }

  claim every key: Key {
    if (old self).state(key) == :unknown and not is_evidence(event, key) { @state(key) == :unknown }
  }

  // A key is only taken for released on a release, which a later press or loss of focus undoes.
  claim every key: Key {
    if @state(key) == :up {
      shows_release(event, key, habits) or (old self).stays_up(event, key)
    }
  }

  claim every key: Key {
    if key is :ordinary(_)
        and (shows_release(event, key, habits) or (old self).stays_up(event, key)) {
      @state(key) == :up
    }
  }

  // No key that the keyboard lacks keeps a released modifier in doubt. Only a list can.
  claim if event.action is :up(:modifier(modifier, side)) and is_only_key(modifier, side, habits) {
    @state(:modifier(modifier, :either)) == :up
      or (habits.held_is_from == :after and event.held is some(held) and held.has(modifier))
  }

  // A key that's pressed stays down until an event shows a release, or could hide one.
  claim every key: Key {
    if is_press(event, key) or (old self).state(key) == :down {
      @state(key) == :down or shows_release(event, key, habits) or hides_release(event, key, habits)
    }
  }

  claim @is_focused
    == if event.action is :blur | :focus { event.action is :focus } else { old @is_focused }

  // A stand-in is unknown after each of its presses.
  claim if event.action is :down(key, _) and key is :ordinary(_) and habits.stand_ins.has(key) {
    @state(key) == :unknown
  }

  // Gaining the focus twice means that a loss went unrecorded.
  if event.action is :blur or (event.action is :focus and @is_focused) { @forget() }
  if event.action is :blur | :focus { @is_focused = event.action is :focus }
  if event.action is :down(_, _) | :up(_) { @is_halfway = false }

  if habits.held_is_from == :before { @read_held(event, habits) }
  @move_key(event, habits)
  if habits.held_is_from == :after { @read_held(event, habits) }

  if habits.releases_hidden_by.any(modifier => @state(:modifier(modifier, :either)) == :down) {
    @doubt_ordinary_keys()
  }
}

// A phantom's event comes here and not to `observe`, since no real key moved.
pub fn Keyboard.observe_phantom(edit self) { @is_halfway = true }

// The same two, in a form that a claim can call. To a proof, it's none if they don't return.
pub fn Keyboard.after(self, event: Event, is_phantom: Bool, habits: Profile) -> Keyboard? {
  var next = copy self
  if is_phantom { next.observe_phantom() } else { next.observe(event, habits) }
  next
}

fn Keyboard.forget(edit self) {
  @states.clear()
  @has_forgotten = true
}

fn Keyboard.move_key(edit self, event: Event, habits: Profile) {
  claim every key: Key {
    if @state(key) == :up {
      shows_release(event, key, habits)
        or ((old self).state(key) == :up and not is_press(event, key))
    }
  }

  claim every key: Key {
    if not is_evidence(event, key) { @state(key) == (old self).state(key) }
  }

  if event.action is :down(key, _) { @press(key, habits) }
  if event.action is :up(key) { @release(key, habits) }
}

// No release is to be expected for a stand-in, so nothing would tell how long it stays down.
fn Keyboard.press(edit self, key: Key, habits: Profile) {
  is_stand_in = habits.stand_ins.has(key)
  @states[key] = if is_stand_in { :unknown } else { :down }
  if is_stand_in and key is :modifier(modifier, :either) { @set_both(modifier, :unknown) }
}

fn Keyboard.release(edit self, key: Key, habits: Profile) {
  @states[key] = :up
  :modifier(modifier, side) = key else return
  @states[:modifier(modifier, :either)] = :up
  twin = Key.modifier(modifier, if side == :left { :right } else { :left })
  if side == :either or habits.one_release_for.has(modifier) or not habits.has_key(twin) {
    @set_both(modifier, :up)
  }
}

fn Keyboard.set_both(edit self, modifier: Modifier, state: State) {
  @states[:modifier(modifier, :left)] = state
  @states[:modifier(modifier, :right)] = state
}

fn Keyboard.read_held(edit self, event: Event, habits: Profile) {
  claim every key: Key {
    if key is :ordinary(_) { @state(key) == (old self).state(key) }
  }

  claim if event.held is none { identical(self, old self) }
  claim every key: Key {
    shows_release(event, key, habits) or @is_no_less_down(old self, key)
  }

  held = event.held else return
  alt = @meaning_of_alt(held, habits)
  for modifier in Modifier.all {
    invariant every key: Key {
      if key is :ordinary(_) { @state(key) == (old self).state(key) }
    }

    invariant every key: Key {
      shows_release(event, key, habits) or @is_no_less_down(old self, key)
    }

    either = Key.modifier(modifier, :either)
    is_held = is_listed(modifier, held, alt) else continue
    if not is_held {
      @release(either, habits)
    } else if @state(either) != :down and not @may_be_phantom(modifier, held, alt, event, habits) {
      if @state(either) == :up { @set_both(modifier, :unknown) }
      @states[either] = :down
    }
  }
}

spec fn Keyboard.is_no_less_down(self, before: Keyboard, key: Key) -> Bool {
  (@state(key) != :up or before.state(key) == :up)
    and (@state(key) == :down or before.state(key) != :down)
}

// Which key a list means by Alt.
type AltMeaning = alt | alt_gr | either

// The keyboard has to be as it was at the moment that the list describes.
fn Keyboard.meaning_of_alt(self, held: [Modifier], habits: Profile) -> AltMeaning {
  if not held.has(:alt) or not habits.makes_up_ctrl_for_alt_gr() { return :alt }
  alt_gr = @state(:modifier(:alt_gr, :either))
  if alt_gr == :down or held.has(:alt_gr) { return :alt_gr }
  if alt_gr == :unknown and held.has(:ctrl) { :either } else { :alt }
}

// Whether a list has the modifier under any name, or none if it doesn't tell.
fn is_listed(modifier: Modifier, held: [Modifier], alt: AltMeaning) -> Bool? {
  match (alt, modifier) {
    (:alt_gr, :alt_gr) => true
    (:alt_gr, :alt) | (:either, :ctrl | :alt | :alt_gr) => none
    else => held.has(modifier)
  }
}

// Whether a list that describes this moment shows that the modifier is up.
pub fn Keyboard.is_listed_as_up(
  self,
  modifier: Modifier,
  held: [Modifier],
  habits: Profile,
) -> Bool {
  is_listed(modifier, held, @meaning_of_alt(held, habits)) == false
}

// A system that makes up a press of Ctrl for AltGr lists Ctrl as held too, which proves nothing.
fn Keyboard.may_be_phantom(
  self,
  modifier: Modifier,
  held: [Modifier],
  alt: AltMeaning,
  event: Event,
  habits: Profile,
) -> Bool {
  phantom = habits.phantom else return false
  is_cause_held =
    phantom.before.as_modifier() is some(cause) and is_listed(cause, held, alt) == true
  phantom.key.as_modifier() == modifier
    and (@is_halfway or is_cause_held or event.key() == phantom.before)
}

fn Keyboard.doubt_ordinary_keys(edit self) {
  claim every key: Key {
    @entry(key)
      == if key is :ordinary(_) and (old self).entry(key) == :down {
        :unknown
      } else {
        (old self).entry(key)
      }
  }

  claim every key: Key {
    @state(key) == (old self).state(key)
      or ((old self).state(key) == :down and @state(key) == :unknown)
  }

  for key, edit state in @states {
    if key is :ordinary(_) and state == :down { state = :unknown }
  }
}
