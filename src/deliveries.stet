// The presses, releases and changes of focus that the app has been sent so far.
import ./gestures { At }
import ./keys { Key, Side }

pub type Deliveries {
  unreleased: Map<Key, At> = Map(),  // by key: a press that the app was sent no release for
  releases: Map<Key, At> = Map(),    // by family: the latest
  blurs: List<At> = [],
  pub readonly last_focus: At? = none,
}

pub fn Deliveries.new() -> Deliveries { Deliveries {} }

pub fn Deliveries.add_press(edit self, key: Key, at: At, is_fresh: Bool) {
  if is_fresh or not @unreleased.has(key) { @unreleased[key] = at }
}

pub fn Deliveries.add_release(edit self, key: Key, at: At) {
  for_each_released(key, released => { _ = @unreleased.swap_remove(released) })
  @releases[key.family()] = at
}

pub fn Deliveries.add_blur(edit self, at: At) { @blurs.push(at) }

pub fn Deliveries.add_focus(edit self, at: At) { @last_focus = at }

pub fn Deliveries.unreleased_presses(self, family: Key) -> List<At> {
  :modifier(modifier, _) = family else return [@unreleased.get(family)].filter_map(it => it)
  Side.all.filter_map(side => @unreleased.get(:modifier(modifier, side)))
}

pub fn Deliveries.last_unreleased_press(self, family: Key) -> At? {
  @unreleased_presses(family).max()
}

pub fn Deliveries.last_release(self, family: Key) -> At? { @releases.get(family) }

pub fn Deliveries.blur_after(self, at: At) -> At? {
  @blurs.get(@blurs.partition_point(blur => blur < at))
}

// A release with no side stands for both, and any release settles a press with no side.
pub fn for_each_released(key: Key, release: fn(Key)) {
  match key {
    :ordinary(_) => release(key)
    :modifier(modifier, :either) => for side in Side.all { release(:modifier(modifier, side)) }
    :modifier(_, _) => {
      release(key)
      release(key.family())
    }
  }
}
