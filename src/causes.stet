// Explains how an episode came about. Nothing here decides whether there is one.
import ./episodes { Cause, Mismatch }
import ./evidence { Evidence }
import ./findings { Mark }
import ./gestures { At }
import ./keyboard { State }
import ./keys { Key, modifier_keys }

pub data Explanation { cause: Cause, origin: List<Mark> }

// A `key` here is a family, so a modifier has no side.
pub type Explainer {
  last_change: Map<Key, (State, At)> = Map(),   // in the key's real state
  last_seen_down: Map<Key, At> = Map(),         // while the window had the focus
  lost_releases: Map<At, Explanation> = Map(),  // by the press that was left stuck
}

pub fn Explainer.new() -> Explainer { Explainer {} }

// The evidence has just observed this event.
pub fn Explainer.observe(edit self, at: At, known: Evidence) {
  match known.events[at].action {
    :down(key, _) | :up(key) => if key is :ordinary(_) { @note_state(key, at, known) }
    :blur | :focus => {}
    else => return  // No other line changes a key's state.
  }

  for key in modifier_keys { @note_state(key, at, known) }
}

fn Explainer.note_state(edit self, key: Key, at: At, known: Evidence) {
  state = known.keyboard.state(key)
  if state == :down and known.keyboard.is_focused { @last_seen_down[key] = at }
  if state != (@last_change.get(key).map(it => it.0) else :up) { @last_change[key] = (state, at) }
}

// A tap of a stuck key's twin ends one episode and starts another. So each press that's left stuck
// keeps the explanation that it had when that first showed.
pub fn Explainer.explain(edit self, key: Key, mismatch: Mismatch, known: Evidence) -> Explanation {
  latest = known.sent.last_unreleased_press(key)
  if mismatch != :stuck { return @explanation_of(key, mismatch, latest, known) }
  for press in known.sent.unreleased_presses(key) {
    if known.is_phantom(press) or @lost_releases.has(press) { continue }
    @lost_releases[press] = @explanation_of(key, mismatch, press, known)
  }

  if latest is some(press) and @lost_releases.get(press) is some(kept) { return kept }
  @explanation_of(key, mismatch, latest, known)
}

// `press` is the one that the app went by, if it was sent one with no release.
fn Explainer.explanation_of(
  self,
  key: Key,
  mismatch: Mismatch,
  press: At?,
  known: Evidence,
) -> Explanation {
  cause = @cause_of(key, mismatch, press, known)
  Explanation { cause, origin: @origin_of(key, cause, press, known) }
}

fn Explainer.cause_of(self, key: Key, mismatch: Mismatch, press: At?, known: Evidence) -> Cause {
  has_blurred = press is some(at) and known.sent.last_focus is some(focus) and focus > at
  match mismatch {
    :missed if press is none and @was_released_early(key, known) => :released_early
    :missed if press is none => :press_unseen
    :missed => if has_blurred { :press_before_blur } else { :press_ignored }
    :doubtful if known.habits.stand_ins.has(key) => :no_evidence
    :doubtful if key is :ordinary(_) and press is not none and not has_blurred => :release_hidden
    :doubtful => :no_evidence
    :stuck => match press {
      none => if @was_sent_last_release(key, known) { :release_ignored } else { :unexplained }
      some(at) if @hiding_blur(key, at, known) is not none => :release_lost_in_blur
      some(at) if known.is_phantom(at) => :phantom_press
      some(at) if has_shared_release_since(key, at, known) => :release_shared
      some(_) => :release_lost
    }
  }
}

// The loss of focus that may have hidden this press's release. One that the key outlasted didn't.
fn Explainer.hiding_blur(self, key: Key, press: At, known: Evidence) -> At? {
  known.sent.blur_after(max(press, @last_seen_down.get(key) else press))
}

fn Explainer.was_sent_last_release(self, key: Key, known: Evidence) -> Bool {
  known.sent.last_release(key) is some(release) and @last_change.get(key) == (State.up, release)
}

// The app was sent a release, such as a phantom's, after the key last went down.
fn Explainer.was_released_early(self, key: Key, known: Evidence) -> Bool {
  known.sent.last_release(key) is some(release)
    and @last_change.get(key) is some((:down, since))
    and release > since
}

fn has_shared_release_since(key: Key, press: At, known: Evidence) -> Bool {
  key is :modifier(modifier, _)
    and known.habits.one_release_for.has(modifier)
    and known.sent.last_release(key) is some(release)
    and release > press
}

// The press that the app went by, the loss of focus since then, and the evidence against it.
fn Explainer.origin_of(
  self,
  key: Key,
  cause: Cause,
  unreleased: At?,
  known: Evidence,
) -> List<Mark> {
  var marks = List<Mark>()
  if cause == :released_early and known.sent.last_release(key) is some(at) {
    marks.push(Mark { at, note: "the app sees {key} go up" })
  }

  if unreleased is some(press) {
    marks.push(Mark { at: press, note: "the app sees {key} go down" })
    loss = if cause == :press_before_blur {
      known.sent.blur_after(press)
    } else {
      @hiding_blur(key, press, known)
    }

    if loss is some(blur) {
      marks.push(Mark { at: blur, note: "the focus is lost" })
      if known.sent.last_focus is some(at) { marks.push(Mark { at, note: "the focus is back" }) }
    }
  }

  // An ordinary key's entry is from its own last event, so a loss of focus may have outdated it.
  if @last_change.get(key) is some((state, at)) and state == known.state(key) {
    marks.push(Mark { at, note: "{key} is {state} from here" })
  }

  marks
}
