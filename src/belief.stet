// Follows what the app believed about the keyboard, and compares that with the evidence.
//
// signs.stet says what the app's lines show, app_keys.stet what it's then taken to hold, and
// causes.stet why that went wrong. This module keeps an episode for each mismatch.
import ./alt_gr
import ./app_keys { AppKeys }
import ./causes { Explainer }
import ./characters { Characters, is_shown_wrongly }
import ./episodes { Episode }
import ./evidence { Evidence }
import ./findings { Finding }
import ./gestures { At, Gestures, Stroke, StrokeIndex }
import ./history
import ./keys { Key, Modifier, modifier_keys }
import ./profile { Profile }
import ./recording { Event }
import ./shortcuts
import ./signs { Answer, Listing }
import ./typings

part proofs/belief

pub fn findings_of(
  events: [Event],
  rebuilt: Gestures,
  checked: Characters,
  habits: Profile,
) -> List<Finding> {
  proved require rebuilt.agrees_with(events, habits)
  claim every firing in rebuilt.firings {
    every modifier: Modifier {
      if firing.stroke is some(index)
          and shortcuts.is_wrong(modifier, rebuilt.strokes[index], firing.chord) {
        any finding in result {
          finding.shows_wrong_modifier_by(rebuilt.strokes[index].at)
            and finding.accounts_for(firing.at)
        }
      }
    }
  }

  claim every index, stroke in rebuilt.strokes {
    every modifier: Modifier {
      if checked.get(index) is some(character)
          and character.verdict == :wrong
          and is_shown_wrongly(modifier, stroke, character.held, character.unshown) {
        any finding in result {
          finding.shows_wrong_modifier_by(stroke.at) and finding.accounts_for(character.typing.at)
        }
      }
    }
  }

  all = episodes_of(events, rebuilt, checked, habits)
  all.filter(episode => episode.is_worth_reporting()).map(episode => episode.finding())
}

fn episodes_of(
  events: [Event],
  rebuilt: Gestures,
  checked: Characters,
  habits: Profile,
) -> List<Episode> {
  proved require rebuilt.agrees_with(events, habits)

  // Each wrong modifier in a shortcut has an episode that counts the shortcut.
  claim every firing in rebuilt.firings {
    every modifier: Modifier {
      if firing.stroke is some(index)
          and shortcuts.is_wrong(modifier, rebuilt.strokes[index], firing.chord) {
        stroke = rebuilt.strokes[index]
        any episode in result {
          episode.key == culprit(modifier, stroke, firing.chord.modifiers, [])
            and episode.is_blamed_for(stroke.at, firing.at)
        }
      }
    }
  }

  // So does each one in a wrong text.
  claim every index, stroke in rebuilt.strokes {
    every modifier: Modifier {
      if checked.get(index) is some(character)
          and character.verdict == :wrong
          and is_shown_wrongly(modifier, stroke, character.held, character.unshown) {
        any episode in result {
          episode.key == culprit(modifier, stroke, character.held, character.unshown)
            and episode.is_blamed_for(stroke.at, character.typing.at)
        }
      }
    }
  }

  // No key is called stuck if it was pressed, or the focus lost, with no sign of a release since.
  claim every episode in result { is_fair(episode, events, habits) }

  var tracker = Tracker { checked, evidence: Evidence(events, rebuilt, habits) }
  for at in 0..events.size {
    invariant every stroke in rebuilt.strokes {
      stroke.at >= at or tracker.has_judged(stroke, stroke.replies)
    }

    invariant every index, stroke in rebuilt.strokes {
      stroke.at >= at or tracker.has_judged_text(index, stroke)
    }

    tracker.step(at)
  }

  tracker.closed + tracker.open.values()
}

spec fn is_fair(episode: Episode, events: [Event], habits: Profile) -> Bool {
  episode.mismatch != :stuck or history.is_known_up(events, episode.start + 1, episode.key, habits)
}

// The key that's blamed for a wrong modifier. It's another only if the app may be renaming AltGr.
spec fn culprit(wrong: Modifier, stroke: Stroke, held: [Modifier], unshown: [Modifier]) -> Key {
  blamed: Modifier = if stroke.down.has(:ctrl) or stroke.unknown.has(:ctrl) {
    :alt_gr
  } else {
    :ctrl
  }

  may_rename =
    stroke.down.has(:alt_gr) and held.has(:ctrl) and held.has(:alt) and not held.has(:alt_gr)
  is_own = not may_rename or unshown.has(blamed) or wrong is :shift | :meta
  :modifier(if is_own { wrong } else { blamed }, :either)
}

type Tracker {
  checked: read Characters,
  evidence: Evidence,
  app: AppKeys = AppKeys.new(),
  explainer: Explainer = Explainer.new(),
  open: Map<Key, Episode> = Map(),  // by the key's family
  closed: List<Episode> = [],
}
  claim every key, episode in @open {
    episode.key == key and is_fair(episode, @evidence.events, @evidence.habits)
  }
  claim every episode in @closed { is_fair(episode, @evidence.events, @evidence.habits) }
  // An episode that has counted a wrong shortcut or text is never dropped.
  claim every method { @keeps_blame_of(old self) }

fn Tracker.step(edit self, at: At) {
  proved require @evidence.rebuilt.agrees_with(@evidence.events, @evidence.habits),
    @is_not_ahead_of(at),
    @has_observed(at)
  claim @has_reached(at)
  claim if @evidence.rebuilt.roles[at] is :stroke(index) {
    @has_judged(@evidence.rebuilt.strokes[index], @evidence.rebuilt.strokes[index].replies)
      and @has_judged_text(index, @evidence.rebuilt.strokes[index])
  }

  @observe(at)
  @compare_all(at)
  if @evidence.events[at].action is :app_holds(held) { @learn_from_list(held, at) }
  if @evidence.rebuilt.roles[at] is :stroke(index) {
    stroke = @evidence.rebuilt.strokes[index]
    @count_press(stroke)
    proof history.focus_agrees(@evidence.events, at + 1, @evidence.habits)

    // The replies are read now, since a modifier may be released before the app gets to answer.
    @learn_from_shortcuts(stroke)
    if typings.sign_of_typing(index, @evidence.rebuilt, @evidence.events) is some(text_at) {
      @clear_shortcut_modifiers(stroke, text_at)
    }

    if @checked.get(index) is some(character) {
      @learn_modifiers_shown(Answer.of_text(character), stroke)
    }
  }
}

fn Tracker.observe(edit self, at: At) {
  proved require @evidence.rebuilt.has_right_roles(@evidence.events, @evidence.habits),
    @has_observed(at)
  claim @has_observed(at + 1)

  @evidence.observe(at)
  @explainer.observe(at, @evidence)
  @app.observe(at, @open, @evidence)
}

fn Tracker.compare_all(edit self, at: At) {
  proved require @has_reached(at)
  claim @has_reached(at)

  for key in modifier_keys {
    if not @is_passing_phantom(key) { @compare(key, at) }
  }

  for key in @watched_ordinary_keys() { @compare(key, at) }
}

// Starts or ends the key's episode. What the app believes only matters while it has the focus.
fn Tracker.compare(edit self, key: Key, at: At) {
  proved require @has_reached(at)
  claim @has_reached(at)

  claim if @evidence.keyboard.is_focused
      and episodes.mismatch(key, @app.holds(key), @evidence.state(key)) is some(now) {
    now == :doubtful or (@open.get(key) is some(episode) and episode.mismatch == now)
  }

  if not @evidence.keyboard.is_focused { return }
  is_believed = @app.holds(key)
  state = @evidence.state(key)
  now = episodes.mismatch(key, is_believed, state)
  if @open.get(key) is some(episode) {
    // Losing sight of a key doesn't make the app let go of it. But one that it missed may be up.
    is_unchanged = state == :unknown and is_believed and episode.mismatch != :missed
    if now == episode.mismatch or is_unchanged { return }
    @closed.push(episode.ended(at))
    _ = @open.swap_remove(key)
  }

  if now is some(mismatch) {
    proof history.up_is_known(@evidence.events, at + 1, key, @evidence.habits)
    explanation = @explainer.explain(key, mismatch, @evidence)
    @open[key] = Episode(key, mismatch, at, explanation.cause, explanation.origin)
  }
}

// Whether the evidence supports the key's episode at this moment.
fn Tracker.is_current(self, key: Key) -> Bool {
  @open.get(key)?.mismatch == episodes.mismatch(key, @app.holds(key), @evidence.state(key))
}

// A phantom that's due is no finding by itself.
fn Tracker.is_passing_phantom(self, key: Key) -> Bool {
  @evidence.is_phantom_due(key) and not @open.has(key)
}

// Those that the app holds, or that have an episode.
fn Tracker.watched_ordinary_keys(self) -> List<Key> {
  var watched = @app.ordinary_keys()
  for key, _ in @open {
    if key is :ordinary(_) { watched.push_unique(key) }
  }

  watched
}

fn Tracker.count_press(edit self, stroke: Stroke) {
  proved require @is_not_ahead_of(stroke.at)
  claim @is_not_ahead_of(stroke.at)

  for _, edit episode in @open {
    invariant @is_not_ahead_of(stroke.at), @keeps_blame_of(old self)

    episode.count_press(stroke)
  }
}

fn Tracker.learn_from_list(edit self, held: [Key], at: At) {
  proved require @has_reached(at)
  claim @has_reached(at)

  var keys = modifier_keys + @watched_ordinary_keys()
  for key in held { keys.push_unique(key) }
  listing = Listing(held, @evidence)
  for key in keys {
    sign = listing.sign_of(key, @evidence) else continue
    is_held = @app.weigh(sign, at, @open, @evidence) else continue
    @learn(key, is_held, at)
    if @is_passing_phantom(key) { continue }
    @compare(key, at)
    if @may_be_listed(key) and edit @open.get(key) is some(episode) { episode.note_listing(at) }
  }
}

fn Tracker.learn_from_shortcuts(edit self, stroke: Stroke) {
  proved require @is_at(stroke)
  claim @is_at(stroke), @has_judged(stroke, stroke.replies)

  for done, at in stroke.replies {
    invariant @is_at(stroke), @has_judged(stroke, stroke.replies[..done]), @keeps_blame_of(old self)

    :app_shortcut(chord) = @evidence.events[at].action else continue

    // A shortcut for another key is a finding by itself, and says nothing about this moment.
    if chord.is_for(stroke.key) {
      @learn_modifiers_shown(Answer.of_shortcut(chord, at), stroke)
    }
  }
}

// A shortcut names the modifiers that the app held, and a checked text shows some of them by which
// characters it has. Either can start an episode, as well as end one.
fn Tracker.learn_modifiers_shown(edit self, answer: Answer, stroke: Stroke) {
  proved require @is_at(stroke)
  claim @is_at(stroke)
  claim answer.kind == :other_text
    or @has_judged_answer(stroke, answer.held, answer.unshown, answer.at)

  for done, modifier in Modifier.all {
    invariant @is_at(stroke), @keeps_blame_of(old self)
    invariant every earlier in Modifier.all[..done] {
      if answer.kind != :other_text
          and is_shown_wrongly(earlier, stroke, answer.held, answer.unshown)
          and answer.sign_of(earlier, @evidence)?.part != alt_gr.Part.excused {
        @blames(:modifier(earlier, :either), stroke.at, answer.at)
      }
    }

    sign = answer.sign_of(modifier, @evidence) else continue
    is_held = @app.weigh(sign, stroke.at, @open, @evidence) else continue
    key = sign.key
    is_clearing_text =
      answer.kind != :shortcut and episodes.mismatch(key, is_held, @evidence.state(key)) is none
    if is_clearing_text and @is_listed_before(key, stroke.at, answer.at) { continue }
    @learn(key, is_held, answer.at)
    @compare(key, stroke.at)
    if @is_current(key) and edit @open.get(key) is some(episode) {
      episode.count_answer(answer.kind, stroke, answer.at)
      if sign.part == :blamed { episode.cause = alt_gr.cause_of(episode, stroke.at) }
    }
  }
}

// That the app typed at all, whatever the text, means that it held no modifier that makes a
// shortcut. But Ctrl+V may bring text too, so this can only clear one that isn't down.
fn Tracker.clear_shortcut_modifiers(edit self, stroke: Stroke, text_at: At) {
  proved require @is_at(stroke)
  claim @is_at(stroke)

  for modifier in Modifier.all {
    if @evidence.habits.typing_modifiers.has(modifier) or stroke.down.has(modifier) { continue }
    key = Key.modifier(modifier, :either)
    if @is_listed_before(key, stroke.at, text_at) { continue }
    may_be_held = stroke.unknown.has(modifier) and @app.may_hold(key)
    @learn(key, false, text_at)
    if may_be_held and stroke.composition is not none { @app.put_aside(key) }
  }
}

// One of the app's own lines shows whether it holds the key.
fn Tracker.learn(edit self, key: Key, is_held: Bool, at: At) {
  claim key.family() != key or @app.holds(key) == is_held
  claim every time: Int {
    if (old self).is_not_ahead_of(time) { @is_not_ahead_of(time) }
  }

  if not @app.learn(key, is_held) { return }
  episode = @open.swap_remove(key) else return

  // An episode that was only inferred was a wrong guess, unless the app may have reset itself on a
  // loss of focus after the harm was done.
  may_have_reset =
    episode.first_press is some(press) and @evidence.sent.blur_after(press) is not none
  if episode.first_sign is not none or may_have_reset { @closed.push(episode.ended(at)) }
}

// Whether a list that agrees with the key's episode shows it. One that's only inferred isn't shown
// while the key's state is unknown.
fn Tracker.may_be_listed(self, key: Key) -> Bool {
  @open.get(key) is some(episode) and (episode.first_sign is not none or @is_current(key))
}

// Whether `app holds` has shown the key's episode by the time of this text, which then can't end
// it. A text is read at its key's press, so the list may be yet to come.
fn Tracker.is_listed_before(self, key: Key, press: At, text_at: At) -> Bool {
  if not @may_be_listed(key) { return false }
  @open.get(key)?.is_listed == true
    or signs.listed_between(key, press, text_at, @evidence) == @app.holds(key)
}
