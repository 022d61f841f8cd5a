// What a Tracker holds as it goes through a recording.
part of belief

spec fn Tracker.is_not_ahead_of(self, at: Int) -> Bool {
  every _, episode in @open { episode.is_not_ahead_of(at) }
}

spec fn Tracker.has_observed(self, count: Int) -> Bool {
  identical(
    history.keyboard_at(@evidence.events, count, @evidence.habits),
    some(@evidence.keyboard),
  )
}

spec fn Tracker.has_reached(self, at: Int) -> Bool {
  @is_not_ahead_of(at) and @has_observed(at + 1)
}

spec fn Tracker.is_at(self, stroke: Stroke) -> Bool {
  @has_reached(stroke.at)
    and @evidence.keyboard.is_focused
    and gestures.has_modifiers_of(stroke, @evidence.keyboard)
}

spec fn Tracker.blames(self, key: Key, press: Int, answer: At) -> Bool {
  (@open.get(key) is some(episode) and episode.is_blamed_for(press, answer))
    or any closed in @closed { closed.key == key and closed.is_blamed_for(press, answer) }
}

spec fn Tracker.keeps_blame_of(self, before: Tracker) -> Bool {
  every key: Key, press: Int, answer: At {
    if before.blames(key, press, answer) { @blames(key, press, answer) }
  }
}

spec fn Tracker.has_judged(self, stroke: Stroke, replies: [At]) -> Bool {
  every at in replies {
    if @evidence.events.get(at) is some(event) and event.action is :app_shortcut(chord) {
      not shortcuts.is_key_of(chord, stroke) or @has_judged_answer(stroke, chord.modifiers, [], at)
    }
  }
}

spec fn Tracker.has_judged_text(self, index: StrokeIndex, stroke: Stroke) -> Bool {
  if @checked.get(index) is some(character) and character.verdict == :wrong {
    @has_judged_answer(stroke, character.held, character.unshown, character.typing.at)
  } else {
    true
  }
}

spec fn Tracker.has_judged_answer(
  self,
  stroke: Stroke,
  held: [Modifier],
  unshown: [Modifier],
  answer: At,
) -> Bool {
  every modifier: Modifier {
    if is_shown_wrongly(modifier, stroke, held, unshown) {
      @blames(culprit(modifier, stroke, held, unshown), stroke.at, answer)
    }
  }
}
