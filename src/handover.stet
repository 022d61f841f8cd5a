// Shares out the app's text where one key ends a composition and starts the next.
//
// The app may type either one's text at any time until another key comes, so a text's place doesn't
// say whose it is. A copy of one's text belongs to that one, and any other text stays where it is.
import unicode
import ./gestures { At, Gestures }
import ./presses
import ./profile { Profile }
import ./recording { Event }
import ./typings { Typing }

// Each typing, with the source that it belongs to. One that holds both texts is split.
pub fn share_out(
  take placed: List<Typing>,
  rebuilt: Gestures,
  events: [Event],
  habits: Profile,
) -> List<Typing> {
  // It takes two to hand over, so this only saves time.
  if rebuilt.compositions.size < 2 { return placed }

  var sharing = Sharing { placed, rebuilt, parties: parties_in(rebuilt, events, habits) }
  for typing in placed {
    if typing.source.composition_in(rebuilt) is not none {
      sharing.stream += unicode.nfd(typing.text)
    }

    sharing.offsets.push(sharing.stream.size)
  }

  var handed = List<Typing>()
  for line, typing in placed {
    if sharing.offsets[line] == sharing.offsets[line + 1] { handed.push(typing) }
    while sharing.done < sharing.offsets[line + 1] { handed.push(sharing.next_part_of(line)) }
  }

  sharing.gather_copies(edit handed)
  handed
}

// A composition, as one that a text may belong to. Texts are in NFD from here on.
data Party {
  text: Text,
  is_committed: Bool,
  turn: Turn?,
  previous: Size? = none,  // the nearest ones that have any text
  next: Size? = none,
  typed: Text = "",  // what it was given while it was short
  missing: Int,      // how many more characters it would take to be as long as its text, in NFC
}

fn Party.is_short(self) -> Bool { @missing > 0 }

fn Party.receive(edit self, text: Str) {
  if not @is_short() { return }
  @typed += text
  @missing -= unicode.nfc(text).char_count()
}

// From the key that ended a composition until another, by their positions.
data Turn { from: At, until: At }

fn parties_in(rebuilt: Gestures, events: [Event], habits: Profile) -> List<Party> {
  keys = rebuilt.strokes.filter_map(it => if it.key is :ordinary(_) { it.at } else { none })
  var parties = List<Party>(), previous: Size? = none, next: Size? = none
  for index, composition in rebuilt.compositions {
    // Text that's canceled and then committed was only composed once.
    is_committed_next = rebuilt.compositions.get(index + 1)?.text == composition.draft
    text = unicode.nfd(composition.text else if is_committed_next { "" } else { composition.draft })
    turn = composition.end.map(end => turn_around(end, keys, events, habits))
    is_committed = composition.text is not none
    missing = unicode.nfc(text).char_count()
    parties.push(Party { text, is_committed, turn, previous, missing })
    if not text.is_empty() { previous = index }
  }

  for index in reverse 0..parties.size {
    parties[index].next = next
    if not parties[index].text.is_empty() { next = index }
  }

  parties
}

// `keys` are the ordinary keystrokes. The one that ends a composition may come just after its end.
fn turn_around(end: At, keys: [At], events: [Event], habits: Profile) -> Turn {
  after = keys.partition_point(at => at < end)
  is_tail = keys.get(after) is some(at)
    and presses.is_within(events[at].time - events[end].time, habits.compose_tail_ms)

  Turn {
    from: keys.get(after - 1) else 0,
    until: keys.get(if is_tail { after + 1 } else { after }) else events.size,
  }
}

// The composition that the stream belongs to, up to this offset.
data Share { owner: Size, end: Size }

// A line is a position among the typings.
type Sharing {
  placed: [Typing],
  rebuilt: read Gestures,
  parties: List<Party>,
  stream: Text = "",          // all that the app typed for any composition
  offsets: List<Size> = [0],  // where each line begins in it, and then its size
  done: Size = 0,             // how much of it has been shared out
  share: Share = Share { owner: 0, end: 0 },
  characters: Map<Size, Set<Char>> = Map(),  // a cache: those in a party's `text` and `typed`
}

// The rest of the line, or as much of it as belongs to one composition.
fn Sharing.next_part_of(edit self, line: Size) -> Typing {
  var piece = copy @placed[line]
  home =
    piece.source.composition_in(@rebuilt) else panic("only a composition's text is in the stream")
  if @done == @share.end {
    @share = @copy_share(line, home) else @other_share(line, home)
  }

  (from, to) = (@done, min(@share.end, @offsets[line + 1]))
  if (from, to) != (@offsets[line], @offsets[line + 1]) {
    piece.text = unicode.nfc(@stream[from..to])
  }

  if @share.owner != home { piece.source = :composition(@share.owner) }
  @parties[@share.owner].receive(@stream[from..to])
  @done = to
  piece
}

// Whose copy begins here, if any does. One text may begin with the other, so it's the one that
// accounts for more of what follows. Of equal texts, it's the first that's short, or else the last.
fn Sharing.copy_share(self, line: Size, home: Size) -> Share? {
  nearby = [@parties[home].previous, some(home), @parties[home].next].filter_map(it => it)
  owner = try nearby.filter(it => @may_take_copy(it, line, @done)).max_by(it => {
    party = @parties[it]
    (size, next_size) = (party.text.size, @size_handed_on(it, line))
    span = size + max(next_size, if @has_copy_at(it, @done + size) { size } else { 0 })
    (span, next_size > 0, size, party.is_short(), if party.is_short() { -it } else { it })
  })

  // The rest of its last line goes with it, unless that's the next one's text.
  end = @done + @parties[owner].text.size
  if @size_handed_on(owner, line) > 0 { return Share { owner, end } }
  Share { owner, end: @offsets[@line_ending(end) + 1] }
}

// The size of the next one's text, if that follows this one's first copy, and otherwise 0.
fn Sharing.size_handed_on(self, owner: Size, line: Size) -> Size {
  party = @parties[owner]
  next = party.next else return 0
  follows = party.is_short() and @may_take_copy(next, line, @done + party.text.size)
  if follows { @parties[next].text.size } else { 0 }
}

// A text that's no copy may be one that the app changed. A composition that commits nothing doesn't
// take it from the commit before, if that's still short or the text only repeats its characters.
fn Sharing.other_share(edit self, line: Size, home: Size) -> Share {
  by_place = Share { owner: home, end: @offsets[line + 1] }
  owner = @parties[home].previous else return by_place
  party = @parties[owner]
  if @parties[home].is_committed or not party.is_committed or not @may_own(owner, line) {
    return by_place
  }

  if party.is_short() { return Share { ..by_place, owner } }
  if party.text == @parties[home].text { return by_place }
  known = @characters.get_or_insert_by(owner, () => Set.of((party.text + party.typed).char_list()))
  is_again = @stream[@done..by_place.end].char_list().all(c => known.has(c))
  if is_again { Share { ..by_place, owner } } else { by_place }
}

// A copy only comes ahead of its composition's start if that's committed, and isn't typed again.
fn Sharing.may_take_copy(self, owner: Size, line: Size, offset: Size) -> Bool {
  if not @may_own(owner, line) or not @has_copy_at(owner, offset) { return false }
  start = @rebuilt.compositions[owner].start
  if start < @placed[@line_ending(offset + 1)].at { return true }
  if @placed[line].source.composition_in(@rebuilt) == owner { return true }
  since_start = @offsets[@placed.partition_point(it => it.at < start)]
  @parties[owner].is_committed and not @has_copy_at(owner, since_start)
}

fn Sharing.has_copy_at(self, owner: Size, offset: Size) -> Bool {
  text = @parties[owner].text
  not text.is_empty()
    and @stream[offset..].starts_with(text)
    and @may_own(owner, @line_ending(offset + text.size))
}

// The line that has the last byte before this offset.
fn Sharing.line_ending(self, offset: Size) -> Size {
  @offsets[1..].partition_point(it => it < offset)
}

// A text only passes between two compositions in the turn that ends the one and starts the other.
fn Sharing.may_own(self, owner: Size, line: Size) -> Bool {
  typing = @placed[line]
  home = typing.source.composition_in(@rebuilt) else return false
  if home == owner { return true }
  turn = @parties[min(home, owner)].turn else return false
  turn.from < typing.at < turn.until and @rebuilt.compositions[max(home, owner)].start < turn.until
}

// If a composition commits nothing, its keys answer for their own text. But once it has some text
// of its own, their copies of its text go with that, or one copy in each place would be missed.
fn Sharing.gather_copies(self, edit typings: [Typing]) {
  sources =
    Set.of(typings.filter_map(it => if it.source is :composition(own) { own } else { none }))
  for edit typing in typings {
    home = typing.source.composition_in(@rebuilt) else continue
    party = @parties[home]
    if party.is_committed or party.text.is_empty() or not sources.has(home) { continue }
    if unicode.nfd(typing.text).starts_with(party.text) { typing.source = :composition(home) }
  }
}
