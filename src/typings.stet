// Decides what each text that the app typed answers.
//
// A text answers the latest ordinary stroke or commit above it, except where one composition hands
// over to the next. Nothing after `all_in` gives a text another source.
import ./gestures { At, CompositionIndex, Gestures, StrokeIndex }
import ./handover
import ./profile { Profile }
import ./recording { Event }

pub type Source =
  | stroke(StrokeIndex)  // an ordinary one, which went into no committed text
  | composition(CompositionIndex)

// Text that the app typed, and what it answers.
pub data Typing { at: At, text: Text, source: Source }

// In the order of the recording. Text that comes before any key or commit answers nothing, and is
// left out.
pub fn all_in(rebuilt: Gestures, events: [Event], habits: Profile) -> List<Typing> {
  handover.share_out(by_place(rebuilt, events), rebuilt, events, habits)
}

fn by_place(rebuilt: Gestures, events: [Event]) -> List<Typing> {
  var found = List<Typing>(), latest: Source? = none, last_commit: CompositionIndex? = none
  for at, event in events {
    match event.action {
      :down(:ordinary(_), _) => if rebuilt.roles[at] is :stroke(stroke) {
        // A key that trails a commit goes with that, even if the next composition has consumed it.
        latest = if last_commit is some(it) and rebuilt.compositions[it].tail == stroke {
          :composition(it)
        } else {
          :stroke(stroke)
        }
      }
      :commit(_) => if composition_ending(at, rebuilt) is some(it) {
        last_commit = it
        latest = :composition(it)
      }
      // After a cancel, a key still answers for its own text. With none since an earlier commit,
      // what's typed may be the canceled text.
      :cancel => if latest is some(:composition(_))
          and composition_ending(at, rebuilt) is some(it) {
        latest = :composition(it)
      }
      :app_text(text) => if latest is some(source) {
        found.push(Typing { at, text, source: owner_of(source, rebuilt) })
      }
      else => {}
    }
  }

  found
}

// An echoed commit ends none, and nor does a cancel with nothing to cancel.
fn composition_ending(at: At, rebuilt: Gestures) -> CompositionIndex? {
  latest = try Size.of(rebuilt.compositions.partition_point(it => it.start <= at) - 1)
  if rebuilt.compositions[latest].end == at { latest } else { none }
}

// A stroke answers for its own text, unless it went into a composition that committed some.
fn owner_of(source: Source, rebuilt: Gestures) -> Source {
  claim if is_plain(source, rebuilt) { result == source } else { result is :composition(_) }

  composition = source.composition_in(rebuilt) else return source
  if rebuilt.compositions[composition].text is none { source } else { :composition(composition) }
}

// A stroke that no composition consumed, unless it was one that committed nothing.
spec fn is_plain(source: Source, rebuilt: Gestures) -> Bool {
  source is :stroke(index)
    and rebuilt.strokes.get(index) is some(stroke)
    and if stroke.composition is some(consumer) {
      rebuilt.compositions.get(consumer) is some(composition) and composition.text is none
    }
}

// The composition that the source is, or that consumed it. That needn't own the text, since it may
// commit nothing.
pub fn Source.composition_in(self, rebuilt: Gestures) -> CompositionIndex? {
  match self {
    :stroke(stroke) => rebuilt.strokes[stroke].composition
    :composition(composition) => composition
  }
}

// By stroke, the first text that's its own and isn't empty. That's the one to check against a
// layout, so it has to be characters that this key chose.
pub fn first_own_texts(all: [Typing]) -> Map<StrokeIndex, Typing> {
  var first = Map<StrokeIndex, Typing>()
  for typing in all {
    :stroke(index) = typing.source else continue
    if not typing.text.is_empty() and not first.has(index) { first[index] = typing }
  }

  first
}

// The text that shows that the app took an ordinary stroke for typing, and not for a shortcut.
//
// Unlike the stroke's first own text, it may be empty or a composition's, since only its coming
// counts. But it shows nothing if a shortcut came with it, or the focus returned before it.
pub fn sign_of_typing(index: StrokeIndex, rebuilt: Gestures, events: [Event]) -> At? {
  stroke = rebuilt.strokes[index]
  if stroke.key is :modifier(_, _) { return none }

  // If a modifier went down before the app answered, the answer is among that one's replies.
  for later in rebuilt.strokes[index..] {
    if later.key is :ordinary(_) and later.at != stroke.at { return none }
    first = later.replies.first() else continue
    has_fired = later.replies.any(at => events[at].action is :app_shortcut(_))
    has_refocused = events[stroke.at..first].any(event => event.action is :focus)
    return if has_fired or has_refocused { none } else { first }
  }

  none
}
