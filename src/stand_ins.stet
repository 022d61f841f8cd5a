// Which ordinary keys may be down unseen, because the system reported a stand-in for their press.
import ./keyboard { Keyboard }
import ./keys { Key }
import ./profile { Profile }
import ./recording { Event }

pub type HiddenPresses {
  // The presses of stand-ins that no release has accounted for. A repeat can't always be told from
  // a press, so this may be too many, but it's never too few.
  unreleased: Size = 0,
  released_since: Set<Key> = Set(),  // the keys that have been released since the latest of them
}

pub fn HiddenPresses.new() -> HiddenPresses { HiddenPresses {} }

pub fn HiddenPresses.may_include(self, key: Key) -> Bool {
  key is :ordinary(_) and @unreleased > 0 and not @released_since.has(key)
}

// `before` is the keyboard that has yet to observe the event.
pub fn HiddenPresses.observe(edit self, event: Event, before: Keyboard, habits: Profile) {
  match event.action {
    :down(key, _) if key is :ordinary(_) and habits.stand_ins.has(key) => {
      @unreleased += 1
      @released_since.clear()
    }
    :up(key) if @may_include(key) => {
      // A key that's down or unknown may have had a press of its own.
      if before.state(key) == :up or habits.stand_ins.has(key) { @unreleased -= 1 }
      @released_since.add(key)
    }
    else => {}
  }
}
