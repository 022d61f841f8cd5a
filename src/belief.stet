// Rebuilds what the app believed about the keyboard, and compares that with the evidence.
//
// The app is taken to hold each key from the press that it's sent until the release that it's sent.
import ./episodes { Cause, Episode, Mismatch }
import ./findings { Finding, Mark }
import ./gestures { At, Gestures, Stroke }
import ./keyboard { Keyboard, State }
import ./keys { Key, Modifier, Side }
import ./profile { Profile }
import ./recording { Event }

pub fn findings_of(events: [Event], rebuilt: Gestures, habits: Profile) -> List<Finding> {
  var tracker = Tracker { events, rebuilt, habits }
  for at in 0..events.size { tracker.step(at) }
  all = tracker.closed + tracker.open.values()
  all.filter(episode => episode.is_worth_reporting()).map(episode => episode.finding())
}

// A map here is by a key's family, unless it says otherwise.
type Tracker {
  events: [Event],
  rebuilt: read Gestures,
  habits: read Profile,
  keyboard: Keyboard = Keyboard.new(),
  believed: Set<Key> = Set(),
  open: Map<Key, Episode> = Map(),
  closed: List<Episode> = [],

  // The rest is history, for explaining an episode.
  unreleased: Map<Key, At> = Map(),  // by key: a press that the app was sent no release for
  last_release: Map<Key, At> = Map(),  // that the app was sent
  last_change: Map<Key, (State, At)> = Map(),  // in the key's real state
  blurs: List<At> = [],
  last_focus: At? = none,
}

const modifier_keys: List<Key> = Modifier.all.map(modifier => Key.modifier(modifier, :either))

fn Tracker.step(edit self, at: At) {
  event = @events[at]
  role = @rebuilt.roles[at]
  if role != :phantom { @keyboard.observe(event, @habits) }
  if event.action is :blur { @blurs.push(at) }
  if event.action is :focus { @last_focus = at }
  if @keyboard.is_focused { @deliver(at) }

  for key in modifier_keys {
    @note_change(key, at)
    if not @is_passing_phantom(key, at) { @compare(key, at) }
  }

  if role is :stroke(stroke) { @count_press(@rebuilt.strokes[stroke]) }
}

fn Tracker.deliver(edit self, at: At) {
  match @events[at].action {
    :down(key, _) => {
      if key is :modifier(_, _) { @believed.add(key) }
      is_fresh = @rebuilt.roles[at] is :stroke(it) and @rebuilt.strokes[it].kind == :fresh
      if is_fresh or not @unreleased.has(key) { @unreleased[key] = at }
    }
    :up(key) => {
      // A release with no side stands for both, and any release settles a belief with no side.
      for released in if key == key.family() { sides_of(key) } else { [key, key.family()] } {
        _ = @believed.swap_remove(released)
        _ = @unreleased.swap_remove(released)
      }

      @last_release[key.family()] = at
    }
    else => {}
  }
}

fn sides_of(family: Key) -> List<Key> {
  :modifier(modifier, _) = family else return [family]
  Side.all.map(side => Key.modifier(modifier, side))
}

fn Tracker.believes(self, family: Key) -> Bool { @believed.any(key => key.family() == family) }

fn Tracker.note_change(edit self, key: Key, at: At) {
  state = @keyboard.state(key)
  if state != (@last_change.get(key).map(it => it.0) else :up) { @last_change[key] = (state, at) }
}

// Every app is sent the phantom Ctrl for as long as AltGr is down, so that alone is no finding.
fn Tracker.is_passing_phantom(self, key: Key, at: At) -> Bool {
  @habits.phantom is some(phantom)
    and phantom.key.family() == key
    and not @open.has(key)
    and (@rebuilt.roles[at] == :phantom or @keyboard.state(phantom.before) == :down)
}

// Starts or ends the key's episode. What the app believes only matters while it has the focus.
fn Tracker.compare(edit self, key: Key, at: At) {
  if not @keyboard.is_focused { return }
  is_believed = @believes(key)
  state = @keyboard.state(key)
  now = episodes.mismatch(is_believed, state)
  if @open.get(key) is some(episode) {
    // Losing sight of the key doesn't put the app right.
    is_unchanged = state == :unknown and is_believed == (episode.mismatch != :missed)
    if now == episode.mismatch or is_unchanged { return }
    @closed.push(Episode { ..episode, end: at })
    _ = @open.swap_remove(key)
  }

  if now is some(mismatch) {
    cause = @cause_of(key, mismatch)
    @open[key] = Episode { key, mismatch, start: at, cause, origin: @origin_of(key) }
  }
}

fn Tracker.count_press(edit self, stroke: Stroke) {
  if stroke.key is :modifier(_, _) or stroke.kind == :repeat { return }
  for _, edit episode in @open {
    episode.presses += 1
    if episode.first_press is none { episode.first_press = stroke.at }
  }
}

fn Tracker.unreleased_press(self, family: Key) -> At? {
  sides_of(family).filter_map(key => @unreleased.get(key)).max()
}

fn Tracker.blur_after(self, at: At) -> At? { @blurs.get(@blurs.partition_point(blur => blur < at)) }

fn Tracker.cause_of(self, key: Key, mismatch: Mismatch) -> Cause {
  if mismatch == :missed { return :press_unseen }
  if mismatch == :doubtful { return :no_evidence }
  press = @unreleased_press(key) else return :release_lost
  if @blur_after(press) is not none { return :release_lost_in_blur }
  shares_release = key is :modifier(modifier, _) and @habits.one_release_for.has(modifier)
  if shares_release and @last_release.get(key) is some(release) and release > press {
    return :release_shared
  }

  :release_lost
}

// The press that the app went by, the loss of focus since then, and the evidence against it.
fn Tracker.origin_of(self, key: Key) -> List<Mark> {
  var marks = List<Mark>()
  if @unreleased_press(key) is some(press) {
    marks.push(Mark { at: press, note: "the app sees {key} go down" })
    if @blur_after(press) is some(blur) {
      marks.push(Mark { at: blur, note: "the focus is lost" })
      if @last_focus is some(at) { marks.push(Mark { at, note: "the focus is back" }) }
    }
  }

  if @last_change.get(key) is some((state, at)) {
    marks.push(Mark { at, note: "{key} is {state} from here" })
  }

  marks
}
