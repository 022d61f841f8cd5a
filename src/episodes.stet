// A stretch of time in which the app's belief about a key didn't match the evidence.
import ./findings { Certainty, Finding, Mark, Topic }
import ./gestures { At, Stroke }
import ./keyboard { State }
import ./keys { Key }

pub type Mismatch =
  | stuck     // The app holds a key that's up.
  | missed    // The app doesn't hold a modifier that's down.
  | doubtful  // The app holds a key whose state is unknown.

// Apps seldom keep track of ordinary keys, so only a modifier can be missed.
pub fn mismatch(key: Key, is_believed_down: Bool, state: State) -> Mismatch? {
  match (is_believed_down, state) {
    (true, :up) => :stuck
    (true, :unknown) => :doubtful
    (false, :down) if key is :modifier(_, _) => :missed
    (true, :down) | (false, _) => none
  }
}

pub table Cause        | explanation: Str {
  release_lost_in_blur | "It was released while the window was out of focus, so the app wasn't told."
  release_shared       | "Both of its keys were down, and the system sends only one release for them."
  release_lost         | "Its release never reached the app."
  release_hidden       | "The system may hide a release while a modifier is held, and none has come."
  release_ignored      | "The app was sent the release, but went on as if the key were down."
  phantom_press        | "The system made up a press of it, to go with another key."
  alt_gr_renamed       | "The app took AltGr for Ctrl+Alt."
  unexplained          | "No event that the app was sent explains it."
  press_ignored        | "The app was sent the press, but went on as if the key were up."
  press_unseen         | "Its press never reached the app."
  press_before_blur    | "Its press never reached the app, or the app forgot it on losing the focus."
  released_early       | "The app was sent a release while the key was still down."
  no_evidence          | "No event has shown whether it's down."
}

// An app is blamed for a stuck key only when that key is known to be up.
claim every key: Key, state: State, is_believed_down: Bool, has_sign: Bool {
  if mismatch(key, is_believed_down, state) is some(found) and found != :missed {
    is_believed_down and (certainty_of(found, has_sign) == :undecided or state == :up)
  }
}

// What the app did in answer to a stroke. A text is `mistyped` if it was judged wrong.
pub type AnswerKind = shortcut | mistyped | other_text

pub type Episode {
  pub readonly key: Key,
  pub readonly mismatch: Mismatch,
  pub readonly start: At,
  pub cause: Cause,
  origin: List<Mark>,  // the events that led to it
  presses: Size = 0,   // of ordinary keys, while it lasted, even those that may be repeats
  fresh_presses: Size = 0,
  pub readonly first_press: At? = none,
  shortcuts: Size = 0,  // that the app fired on this belief
  mistyped: Size = 0,  // the wrong texts that show it
  answered: ProofOnly<List<Stroke>> = proof_only([]),  // the stroke of each of those two kinds
  answers: List<At> = [],  // and the app's line
  pub readonly first_sign: Mark? = none,  // the first of the app's own lines that shows the belief
  pub readonly is_listed: Bool = false,  // `app holds` has shown it, first or not.
  end: At? = none,
}
  // The first key that it affects never comes after a fresh press whose shortcut or text it counts.
  claim @shortcuts + @mistyped == @answered.size and @answers.size == @answered.size
  claim every stroke in @answered {
    if stroke.kind == :fresh and stroke.key is :ordinary(_) {
      @first_press is some(first) and first <= stroke.at
    }
  }
  claim @shortcuts + @mistyped == 0 or @first_sign is not none
  claim (@presses > 0) == (@first_press is not none)
  claim @mismatch != :missed or @key is :modifier(_, _)

pub fn Episode.new(
  take key: Key,
  mismatch: Mismatch,
  start: At,
  cause: Cause,
  take origin: List<Mark>,
) -> Episode {
  proved require mismatch != :missed or key is :modifier(_, _)

  Episode { key, mismatch, start, cause, origin }
}

pub fn Episode.ended(take self, at: At) -> Episode { Episode { ..self, end: at } }

pub fn Episode.count_press(edit self, stroke: Stroke) {
  if stroke.key is :modifier(_, _) or stroke.kind == :repeat { return }
  @presses += 1
  if stroke.kind == :fresh { @fresh_presses += 1 }
  if @first_press is none { @first_press = stroke.at }
}

// The app acted on this belief at `at`, in answer to the stroke.
pub fn Episode.count_answer(edit self, kind: AnswerKind, stroke: Stroke, at: At) {
  proved require @is_not_ahead_of(stroke.at)

  // If it took this answer to reveal the episode, the press went by before there was one.
  if @first_press is none { @count_press(stroke) }
  @note_sign(at, "the app acts on it")
  match kind {
    :shortcut => @shortcuts += 1
    :mistyped => @mistyped += 1
    :other_text => return
  }

  @answered = proof_only(@answered + [stroke])
  @answers.push(at)
}

pub spec fn Episode.is_not_ahead_of(self, at: Int) -> Bool {
  @start <= at and if @first_press is some(first) { first <= at } else { true }
}

// It's held against the app, and counts the shortcut or the wrong text that answered this press.
pub spec fn Episode.is_blamed_for(self, press: Int, answer: At) -> Bool {
  @mismatch != :doubtful
    and @start <= press
    and @answers.has(answer)
    and any stroke in @answered { stroke.at == press }
}

pub fn Episode.note_listing(edit self, at: At) {
  @note_sign(at, "the app says so")
  @is_listed = true
}

fn Episode.note_sign(edit self, at: At, note: Str) {
  if @first_sign is none { @first_sign = Mark { at, note } }
}

// The app's own lines have shown that it misses the key.
pub fn Episode.is_shown_missed(self) -> Bool { @mismatch == :missed and @first_sign is not none }

// Switching windows with Alt+Tab leaves Alt missed or doubtful for a moment, and that harms nobody.
pub fn Episode.is_worth_reporting(self) -> Bool {
  @mismatch == :stuck or @presses > 0 or @first_sign is not none
}

pub fn Episode.finding(self) -> Finding {
  claim result.at == @start
  claim (result.topic is :stuck_modifier | :stuck_key and result.certainty != :undecided)
    == (@mismatch == :stuck)
  claim if result.topic is :stuck_modifier | :missed_modifier { @key is :modifier(_, _) }
  claim every press: Int, answer: At {
    if @is_blamed_for(press, answer) and @key is :modifier(_, _) {
      result.shows_wrong_modifier_by(press) and result.accounts_for(answer)
    }
  }

  claim if @first_press is some(at) {
    any mark in result.marks {
      mark.at == at and mark.note == "the first key that it affects"
    }
  }

  var marks = copy @origin
  if @first_press is some(at) {
    marks.push(Mark { at, note: "the first key that it affects" })
  }

  if @first_sign is some(sign) { marks.push(sign) }
  if @end is some(at) { marks.push(Mark { at, note: "it ends here" }) }
  if not marks.any(mark => mark.at == @start) {
    marks.push(Mark { at: @start, note: "they diverge here" })
  }

  Finding {
    at: @start,
    topic: topic_of(@mismatch, @key),
    certainty: certainty_of(@mismatch, @first_sign is not none),
    summary: match @mismatch {
      :stuck => "the app believed {@key} was down, but it was up"
      :missed => "the app believed {@key} was up, but it was down"
      :doubtful => "the app believed {@key} was down, while its state was unknown"
    },
    details: [@cause.explanation, @extent()],
    marks,
    kept_for: if @mismatch == :doubtful { [] } else { @answers },
  }
}

table topic_of(mismatch: Mismatch, key: Key) -> Topic {
  :missed | _               => :missed_modifier
  _       | :modifier(_, _) => :stuck_modifier
  _       | :ordinary(_)    => :stuck_key
}

table certainty_of(mismatch: Mismatch, has_sign: Bool) -> Certainty {
  :doubtful | _     => :undecided
  _         | true  => :shown
  _         | false => :inferred
}

fn Episode.extent(self) -> Text {
  var text = "Meanwhile "
  if @fresh_presses < @presses {
    text += if @fresh_presses == 0 { "up to " } else { "{@fresh_presses.with_commas()} to " }
  }

  text += "{@presses.with_noun("key was", "keys were")} pressed"
  if @shortcuts > 0 {
    text += if @mistyped > 0 { ", " } else { " and " }
    text += "{@shortcuts.with_noun("shortcut", "shortcuts")} fired"
  }

  if @mistyped > 0 {
    text += " and {@mistyped.with_noun("character", "characters")} mistyped"
  }

  text + if @end is none { ". It lasted to the end of the recording." } else { "." }
}
