// What a Tracker holds as it goes through a recording.
part of belief

spec fn Tracker.is_not_ahead_of(self, at: Int) -> Bool {
  every _, episode in @open { episode.is_not_ahead_of(at) }
}

spec fn Tracker.has_observed(self, count: Int) -> Bool {
  identical(history.keyboard_at(@events, count, @habits), some(@keyboard))
}

spec fn Tracker.has_reached(self, at: Int) -> Bool {
  @is_not_ahead_of(at) and @has_observed(at + 1)
}

spec fn Tracker.is_at(self, stroke: Stroke) -> Bool {
  @has_reached(stroke.at) and @keyboard.is_focused and gestures.has_modifiers_of(stroke, @keyboard)
}

spec fn Tracker.blames(self, key: Key, press: Int) -> Bool {
  (@open.get(key) is some(episode) and episode.is_blamed_for(press))
    or any closed in @closed { closed.key == key and closed.is_blamed_for(press) }
}

spec fn Tracker.keeps_blame_of(self, before: Tracker) -> Bool {
  every key: Key, press: Int {
    if before.blames(key, press) { @blames(key, press) }
  }
}

spec fn Tracker.has_judged(self, stroke: Stroke, replies: [At]) -> Bool {
  every at in replies {
    if @events.get(at) is some(event) and event.action is :app_shortcut(chord) {
      @has_judged_chord(stroke, chord)
    }
  }
}

spec fn Tracker.has_judged_chord(self, stroke: Stroke, chord: Chord) -> Bool {
  every modifier: Modifier {
    if shortcuts.is_wrong(modifier, stroke, chord) {
      @blames(culprit(modifier, stroke, chord), stroke.at)
    }
  }
}
