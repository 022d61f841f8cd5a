// A stretch of time in which the app's belief about a key didn't match the evidence.
import ./findings { Certainty, Finding, Mark }
import ./gestures { At }
import ./keyboard { State }
import ./keys { Key }

pub type Mismatch =
  | stuck     // The app holds a key that's up.
  | missed    // The app doesn't hold a modifier that's down.
  | doubtful  // The app holds a key whose state is unknown.

pub fn mismatch(is_believed_down: Bool, state: State) -> Mismatch? {
  match (is_believed_down, state) {
    (true, :up) => :stuck
    (true, :unknown) => :doubtful
    (false, :down) => :missed
    (true, :down) | (false, :up | :unknown) => none
  }
}

pub table Cause        | explanation: Str {
  release_lost_in_blur | "It was released while the window was out of focus, so the app wasn't told."
  release_shared       | "Both of its keys were down, and the system sends only one release for them."
  release_lost         | "Its release never reached the app."
  press_unseen         | "Its press never reached the app."
  no_evidence          | "No event has shown whether it's down."
}

pub data Episode {
  key: Key,
  mismatch: Mismatch,
  start: At,
  cause: Cause,
  origin: List<Mark>,  // the events that led to it
  presses: Size = 0,   // of ordinary keys, while it lasted
  first_press: At? = none,
  end: At? = none,
}

// Switching windows with Alt+Tab leaves Alt missed or doubtful for a moment, and that harms nobody.
pub fn Episode.is_worth_reporting(self) -> Bool { @mismatch == :stuck or @presses > 0 }

pub fn Episode.finding(self) -> Finding {
  var marks = copy @origin
  if @first_press is some(at) {
    marks.push(Mark { at, note: "the first key that it affects" })
  }

  if @end is some(at) { marks.push(Mark { at, note: "it ends here" }) }
  if not marks.any(mark => mark.at == @start) {
    marks.push(Mark { at: @start, note: "they diverge here" })
  }

  certainty: Certainty = if @mismatch == :doubtful { :undecided } else { :inferred }
  Finding {
    at: @start,
    topic: if @mismatch == :missed { :missed_modifier } else { :stuck_modifier },
    certainty,
    summary: match @mismatch {
      :stuck => "the app believed {@key} was down, but it was up"
      :missed => "the app believed {@key} was up, but it was down"
      :doubtful => "the app believed {@key} was down, while its state was unknown"
    },
    details: [@cause.explanation, @extent()],
    marks,
  }
}

fn Episode.extent(self) -> Text {
  presses = @presses.with_noun("key was", "keys were")
  ending = if @end is none { ", and it lasted to the end of the recording" } else { "" }
  "{presses} pressed meanwhile{ending}."
}
