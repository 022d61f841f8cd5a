// Gathers each ordinary key's repeats under the stroke that they follow.
import ./gestures { Stroke }
import ./recording { Action, Event }

pub data Hold { first: Stroke, later_repeats: Size = 0 }

pub fn all_in(strokes: [Stroke], events: [Event]) -> List<Hold> {
  ordinary = strokes.filter(stroke => stroke.key is :ordinary(_))
  var holds = List<Hold>()
  for index, stroke in ordinary {
    if index > 0 and goes_on_from(ordinary[index - 1], stroke, events) {
      holds[holds.size - 1].later_repeats += 1
    } else {
      holds.push(Hold { first: stroke })
    }
  }

  holds
}

// The key stayed down and in view from one stroke to the next, and both did the same job.
fn goes_on_from(earlier: Stroke, stroke: Stroke, events: [Event]) -> Bool {
  if stroke.kind != :repeat or stroke.chord() != earlier.chord() { return false }
  if stroke.composition != earlier.composition { return false }

  // An unmarked repeat may be paired with a release of its own.
  own_releases = if events[stroke.at].action is :down(_, true) { 0 } else { 1 }
  between = events[earlier.at + 1..stroke.at]
  between.all(event => event.action is not :blur | :focus)
    and between.count(event => event.action == Action.up(stroke.key)) <= own_releases
}
