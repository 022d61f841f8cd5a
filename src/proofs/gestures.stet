// What a Builder holds once it has read the events before `at`.
part of gestures

spec fn Builder.has_read(self, at: Int) -> Bool {
  @gestures.roles.size == at
    and @gestures.agrees_with(@events, @habits)
    and @has_press_facts(at)
    and @has_firing_facts(at)
    and @has_composing_facts(at)
}

spec fn Builder.has_press_facts(self, at: Int) -> Bool {
  identical(history.keyboard_at(@events, at, @habits), some(@keyboard))
    and identical(@classifier.events, @events)
    and identical(@classifier.habits, @habits)
    and @classifier.has_read(at)
    and presses.is_end_since(
      @gestures.compositions.last()?.end,
      history.last_end(@events, at, @habits),
    )
}

spec fn Builder.has_firing_facts(self, at: Int) -> Bool {
  @gestures.is_stroke_at(@last_stroke, history.last_keystroke(@events, at, @habits))
    and (@composing == :under_way) == history.is_composing(@events, at)
}

spec fn Builder.has_composing_facts(self, at: Int) -> Bool {
  end = history.unanswered_end(@events, @gestures.roles, @habits)
  @gestures.is_stroke_at(@last_ordinary, history.last_ordinary_keystroke(@events, at, @habits))
    and @ordinary_since_focus == history.ordinary_keystrokes_since_focus(@events, at, @habits)
    and (@composing == :finished or @gestures.compositions.size > 0)
    and (@composing != :finished) == history.is_unfinished(@events, at)
    and (not @has_echoed or @habits.echo_within_ms is not none)
    and if @just_ended is some((_, time)) { end == Int(time) } else { end is none }
}

// A stroke never takes a modifier for up if the events say that it may be down.
pub proof fn strokes_keep_modifiers(rebuilt: Gestures, events: [Event], habits: Profile) {
  require rebuilt.has_right_strokes(events, habits)
  claim every stroke in rebuilt.strokes {
    every modifier: Modifier, side: keys.Side {
      if history.may_be_down(events, stroke.at + 1, :modifier(modifier, side), habits) {
        stroke.down.has(modifier) or stroke.unknown.has(modifier)
      }
    }
  } by {
    history.keyboard_agrees(events, stroke.at + 1, :modifier(modifier, side), habits)
  }
}
