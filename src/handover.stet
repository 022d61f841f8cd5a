// Shares out the app's text where one key ends a composition and starts the next.
//
// The app may type either one's text at any time until another key comes, so a text's place doesn't
// say whose it is. A copy of one's text belongs to that one, and any other text stays where it is.
//
// A copy may be typed in pieces, and one typing may hold two. So the typings are joined into one
// stream, which is shared out from its start. Texts are compared in NFD.
import unicode
import ./gestures { At, CompositionIndex, Gestures }
import ./presses
import ./profile { Profile }
import ./recording { Event }
import ./typings { Typing }

// Each typing, with the source that it belongs to. One that holds both texts is split.
pub fn share_out(
  take placed: List<Typing>,
  rebuilt: Gestures,
  events: [Event],
  habits: Profile,
) -> List<Typing> {
  // It takes two to hand over, so this only saves time.
  if rebuilt.compositions.size < 2 { return placed }

  stream = Stream(placed, rebuilt)
  var sharing = Sharing { stream, parties: parties_in(rebuilt, events, habits) }
  var handed = List<Typing>()
  for typing in take placed {
    if stream.first_span_from(typing.at) is some(span) and span.at == typing.at {
      while sharing.done < span.end { handed.push(sharing.next_part_of(typing, span)) }
    } else {
      handed.push(typing)
    }
  }

  gather_copies(edit handed, sharing.parties, rebuilt)
  handed
}

// A position in the stream, in bytes.
type Offset = Size

// A typing's stretch of the stream. `home` is the composition that it belongs to by its place.
data Span { at: At, home: CompositionIndex, start: Offset, end: Offset }

// All that the app typed for any composition.
type Stream { text: Text = "", spans: List<Span> = [] }

fn Stream.new(placed: [Typing], rebuilt: Gestures) -> Stream {
  var stream = Stream {}
  for typing in placed {
    home = typing.source.composition_in(rebuilt) else continue
    if typing.text.is_empty() { continue }
    start = stream.text.size
    stream.text += unicode.nfd(typing.text)
    stream.spans.push(Span { at: typing.at, home, start, end: stream.text.size })
  }

  stream
}

fn Stream.first_span_from(self, at: At) -> Span? {
  @spans.get(@spans.partition_point(span => span.at < at))
}

// The span that has the byte at this offset.
fn Stream.span_with(self, byte: Offset) -> Span {
  @spans[@spans.partition_point(span => span.end <= byte)]
}

// A composition, as one that a text may belong to.
data Party {
  start: At,
  text: Text,
  is_committed: Bool,
  turn: Turn?,
  previous: CompositionIndex? = none,  // the nearest ones that have any text
  next: CompositionIndex? = none,
  typed: Text = "",  // what it was given while it was short
  missing: Int,      // how many more characters it would take to be as long as its text, in NFC
}

fn Party.is_short(self) -> Bool { @missing > 0 }

fn Party.receive(edit self, text: Str) {
  if not @is_short() { return }
  @typed += text
  @missing -= unicode.nfc(text).char_count()
}

// One for each composition.
fn parties_in(rebuilt: Gestures, events: [Event], habits: Profile) -> List<Party> {
  keys = rebuilt.strokes.filter_map(it => if it.key is :ordinary(_) { it.at } else { none })
  var parties = List<Party>(), previous: CompositionIndex? = none, next: CompositionIndex? = none
  for index, composition in rebuilt.compositions {
    // Text that's canceled and then committed was only composed once.
    is_committed_next = rebuilt.compositions.get(index + 1)?.text == composition.draft
    text = unicode.nfd(composition.text else if is_committed_next { "" } else { composition.draft })
    parties.push(Party {
      start: composition.start,
      text,
      is_committed: composition.text is not none,
      turn: composition.end.map(end => turn_around(end, keys, events, habits)),
      previous,
      missing: unicode.nfc(text).char_count(),
    })

    if not text.is_empty() { previous = index }
  }

  for index in reverse 0..parties.size {
    parties[index].next = next
    if not parties[index].text.is_empty() { next = index }
  }

  parties
}

// From the key that ended a composition until another. With no such key, it reaches that end of
// the recording.
data Turn { from: At, until: At }

// `keys` are the ordinary keystrokes. The one that ends a composition may come just after its end.
fn turn_around(end: At, keys: [At], events: [Event], habits: Profile) -> Turn {
  count_before = keys.partition_point(at => at < end)
  (before, after) = (keys[..count_before], keys[count_before..])
  has_tail = after.first() is some(at)
    and presses.is_within(events[at].time - events[end].time, habits.compose_tail_ms)

  others = if has_tail { after[1..] } else { after }
  Turn { from: before.last() else 0, until: others.first() else events.size }
}

// The composition that the stream belongs to, up to this offset.
data Share { owner: CompositionIndex, end: Offset }

type Sharing {
  stream: read Stream,
  parties: List<Party>,
  done: Offset = 0,  // how much of the stream has been shared out
  share: Share = Share { owner: 0, end: 0 },  // the latest
  characters: Map<CompositionIndex, Set<Char>> = Map(),  // a cache: those in `text` and `typed`
}

// The rest of the typing, or as much of it as belongs to one composition.
fn Sharing.next_part_of(edit self, typing: Typing, span: Span) -> Typing {
  if @done == @share.end { @share = @copy_share(span) else @other_share(span) }

  end = min(@share.end, span.end)
  is_whole = @done == span.start and end == span.end
  text = @stream.text[@done..end]
  @parties[@share.owner].receive(text)
  @done = end
  Typing {
    at: typing.at,
    text: if is_whole { typing.text } else { unicode.nfc(text) },
    source: if @share.owner == span.home { typing.source } else { :composition(@share.owner) },
  }
}

// Whose copy begins here, if any does.
fn Sharing.copy_share(self, span: Span) -> Share? {
  home = @parties[span.home]
  var best: (CompositionIndex, Fit)? = none
  for nearby in [home.previous, some(span.home), home.next] {
    candidate = nearby else continue
    if not @may_take_copy(candidate, span, @done) { continue }
    fit = @fit_of(candidate, span)

    // Of equal texts, it's the first that's short, or else the last.
    is_beaten = best is some((rival, its_fit))
      and (its_fit > fit or (its_fit == fit and @parties[rival].is_short()))
    if not is_beaten { best = (candidate, fit) }
  }

  // The rest of the copy's last typing goes with it, unless that's the next one's text.
  (owner, best_fit) = try best
  end = @done + best_fit.size
  Share { owner, end: if best_fit.hands_on { end } else { @stream.span_with(end - 1).end } }
}

// One text may begin with the other, so a copy is taken for the one that accounts for more of what
// follows. A field only counts if those above it are equal.
data Fit {
  covered: Size,   // the bytes in the copy, and in a second copy or the next one's text after it
  hands_on: Bool,  // It's the first copy, and the next one's text follows.
  size: Size,      // the bytes in the copy alone
}

Fit is Ordered

fn Sharing.fit_of(self, owner: CompositionIndex, span: Span) -> Fit {
  party = @parties[owner]
  size = party.text.size
  again = if @has_copy_at(owner, @done + size) { size } else { 0 }
  if party.is_short() and party.next is some(next) and @may_take_copy(next, span, @done + size) {
    Fit { covered: size + max(again, @parties[next].text.size), hands_on: true, size }
  } else {
    Fit { covered: size + again, hands_on: false, size }
  }
}

// A text that's no copy may be one that the app changed. A composition that commits nothing doesn't
// take it from the commit before, if that's still short or the text only repeats its characters.
fn Sharing.other_share(edit self, span: Span) -> Share {
  home = @parties[span.home]
  by_place = Share { owner: span.home, end: span.end }
  owner = home.previous else return by_place
  party = @parties[owner]
  if home.is_committed or not party.is_committed or not @may_own(owner, span) { return by_place }

  if party.is_short() { return Share { ..by_place, owner } }
  if party.text == home.text { return by_place }
  known = @characters.get_or_insert_by(owner, () => Set.of((party.text + party.typed).char_list()))
  is_again = @stream.text[@done..span.end].char_list().all(c => known.has(c))
  if is_again { Share { ..by_place, owner } } else { by_place }
}

// A copy only comes ahead of its composition's start if that's committed, and isn't typed again.
// `span` is the one that's being shared out.
fn Sharing.may_take_copy(self, owner: CompositionIndex, span: Span, offset: Offset) -> Bool {
  if not @may_own(owner, span) or not @has_copy_at(owner, offset) { return false }
  party = @parties[owner]
  if span.home == owner or party.start < @stream.span_with(offset).at { return true }
  is_typed_again =
    @stream.first_span_from(party.start) is some(later) and @has_copy_at(owner, later.start)
  party.is_committed and not is_typed_again
}

fn Sharing.has_copy_at(self, owner: CompositionIndex, offset: Offset) -> Bool {
  text = @parties[owner].text
  not text.is_empty()
    and @stream.text[offset..].starts_with(text)
    and @may_own(owner, @stream.span_with(offset + text.size - 1))
}

// A text only passes between two compositions in the turn that ends the one and starts the other.
fn Sharing.may_own(self, owner: CompositionIndex, span: Span) -> Bool {
  if span.home == owner { return true }
  (first, second) = (min(span.home, owner), max(span.home, owner))
  turn = @parties[first].turn else return false
  turn.from < span.at < turn.until and @parties[second].start < turn.until
}

// If a composition commits nothing, its keys answer for their own text. But once it has some text
// of its own, their copies of its text go with that, or one copy in each place would be missed.
fn gather_copies(edit handed: [Typing], parties: [Party], rebuilt: Gestures) {
  owners = Set.of(handed.filter_map(it => if it.source is :composition(own) { own } else { none }))
  for edit typing in handed {
    home = typing.source.composition_in(rebuilt) else continue
    party = parties[home]
    if party.is_committed or party.text.is_empty() or not owners.has(home) { continue }
    if unicode.nfd(typing.text).starts_with(party.text) { typing.source = :composition(home) }
  }
}
