// What a recording has shown so far, apart from the app's own lines: the state of the real keys,
// and what the app was sent.
import ./deliveries { Deliveries }
import ./gestures { At, Gestures }
import ./keyboard { Keyboard, State }
import ./keys { Key }
import ./presses
import ./profile { Profile }
import ./recording { Event }
import ./stand_ins { HiddenPresses }

pub type Evidence {
  pub readonly events: [Event],
  pub readonly rebuilt: read Gestures,
  pub readonly habits: read Profile,
  pub readonly keyboard: Keyboard = Keyboard.new(),
  pub readonly sent: Deliveries = Deliveries.new(),
  pub readonly mid_repeat: Key? = none,  // between the release and the press of a paired repeat
  hidden: HiddenPresses = HiddenPresses.new(),
}

pub fn Evidence.new(events: [Event], rebuilt: Gestures, habits: Profile) -> Evidence {
  Evidence { events, rebuilt, habits }
}

pub fn Evidence.observe(edit self, at: At) {
  event = @events[at]
  if @is_phantom(at) {
    @keyboard.observe_phantom()
  } else {
    @hidden.observe(event, @keyboard, @habits)
    @keyboard.observe(event, @habits)
  }

  if event.key() is some(key) {
    @mid_repeat = if presses.is_half_of_repeat(@events, at, @habits) { key.family() } else { none }
  }

  match event.action {
    :blur => @sent.add_blur(at)
    :focus => @sent.add_focus(at)
    :down(key, _) if @keyboard.is_focused => @sent.add_press(key, at, @is_fresh_press(at))
    :up(key) if @keyboard.is_focused => @sent.add_release(key, at)
    else => {}
  }
}

// The state that the app's belief is judged by. An app may know which key a stand-in really was.
pub fn Evidence.state(self, key: Key) -> State {
  state = @keyboard.state(key)
  if state == :up and @hidden.may_include(key) { :unknown } else { state }
}

pub fn Evidence.is_phantom(self, at: At) -> Bool { @rebuilt.roles[at] == :phantom }

pub fn Evidence.is_fresh_press(self, at: At) -> Bool {
  @rebuilt.roles[at] is :stroke(index) and @rebuilt.strokes[index].kind == :fresh
}

// Every app is sent the phantom Ctrl for as long as AltGr is down.
pub fn Evidence.is_phantom_due(self, family: Key) -> Bool {
  @habits.phantom is some(phantom)
    and phantom.key.family() == family
    and (@keyboard.is_halfway or @keyboard.state(phantom.before) == :down)
}
