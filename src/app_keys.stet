// The keys that the app is taken to hold.
//
// It holds each modifier from the press that it's sent until the release that it's sent. Where its
// own lines show otherwise, they win. Apps seldom keep track of ordinary keys, so it only holds one
// once it says so.
import ./alt_gr { DoubtedAlt, alt_key }
import ./deliveries
import ./episodes { Episode }
import ./evidence { Evidence }
import ./gestures { At }
import ./keys { Key }
import ./signs { Sign }

pub type AppKeys {
  held: Set<Key> = Set(),       // with no side, if only the app's own lines show it
  set_aside: Set<Key> = Set(),  // the families that composed text cleared while they were unknown
  doubted_alt: DoubtedAlt = DoubtedAlt.new(),
}

pub fn AppKeys.new() -> AppKeys { AppKeys {} }

pub fn AppKeys.holds(self, family: Key) -> Bool { @held.any(key => key.family() == family) }

pub fn AppKeys.may_hold(self, family: Key) -> Bool { @holds(family) or @set_aside.has(family) }

pub fn AppKeys.ordinary_keys(self) -> List<Key> {
  @held.filter_map(key => if key is :ordinary(_) { key } else { none })
}

// The evidence has just observed this event. `open` has each family's episode.
pub fn AppKeys.observe(edit self, at: At, open: Map<Key, Episode>, known: Evidence) {
  if known.keyboard.is_focused { @receive(at, open, known) }
  if @doubted_alt.settle(known) { _ = @held.swap_remove(alt_key) }
  if not @set_aside.is_empty() { @settle_set_aside(at, known) }
}

fn AppKeys.receive(edit self, at: At, open: Map<Key, Episode>, known: Evidence) {
  match known.events[at].action {
    :down(key, _) if key is :modifier(_, _) => {
      // A mere repeat doesn't overrule the app's own lines.
      is_new = known.is_fresh_press(at) or known.is_phantom(at)
      if is_new or open.get(key.family())?.is_shown_missed() != true { @held.add(key) }
    }
    :up(key) => deliveries.for_each_released(key, released => { _ = @held.swap_remove(released) })
    else => {}
  }
}

// Whether the sign means that the app holds its key, or none if it doesn't tell. The sign is about
// the moment `at`, and is also noted for what it shows of a doubted Alt.
pub fn AppKeys.weigh(
  edit self,
  sign: Sign,
  at: At,
  open: Map<Key, Episode>,
  known: Evidence,
) -> Bool? {
  key = sign.key
  if key == alt_key { @doubted_alt.note(sign.naming, @holds(key), at) }
  if sign.part != :excused { return sign.is_named }
  if alt_gr.is_borne_out(key, @holds(key), open.get(key)?.cause, known) { true } else { none }
}

// One of the app's own lines shows whether it holds the key. Returns true if that's news.
pub fn AppKeys.learn(edit self, family: Key, is_held: Bool) -> Bool {
  _ = @set_aside.swap_remove(family)
  if @holds(family) == is_held { return false }
  if is_held { @held.add(family) } else { @held.retain(key => key.family() != family) }
  true
}

// An input method may compose while a modifier is held. So if one that composed text has cleared
// turns out to be down, the app is taken to hold it again.
pub fn AppKeys.put_aside(edit self, family: Key) { @set_aside.add(family) }

fn AppKeys.settle_set_aside(edit self, at: At, known: Evidence) {
  if known.events[at].action is :up(key) { _ = @set_aside.swap_remove(key.family()) }
  for key in @set_aside.keys() {
    state = known.keyboard.state(key)
    if state == :down { @held.add(key) }
    if state != :unknown { _ = @set_aside.swap_remove(key) }
  }
}
