// Rebuilds what the tester meant to do.
import ./history
import ./keyboard { Keyboard, State }
import ./keys { Key, Modifier }
import ./presses { Classifier, Kind }
import ./profile { Milliseconds, Profile }
import ./recording { Chord, Event }
import ./typings { Typing }

part proofs/gestures

// A position in a recording's list of events.
pub type At = Size

// Positions in the lists of `Gestures`.
pub type StrokeIndex = Size
pub type CompositionIndex = Size

// A press or a repeat of a key, while the window had the focus.
pub data Stroke {
  at: At,
  key: Key,
  kind: Kind,
  down: List<Modifier>,  // The modifiers that are in neither list were up.
  unknown: List<Modifier>,
  composition: CompositionIndex? = none,  // the composition that consumed it

  // The app's texts and shortcuts until the next stroke or `focus`. A text among them may answer
  // something else, which `Typing.source` says.
  replies: List<At> = [],
}

pub data Composition {
  start: At,
  end: At? = none,
  text: Text? = none,  // what it committed, if it did
  draft: Text = "",    // its latest update that wasn't empty
  strokes: List<StrokeIndex> = [],
  // the ordinary stroke just after its end, which the next may have consumed
  tail: StrokeIndex? = none,
}

// A shortcut that the app fired.
pub data Firing {
  at: At,
  chord: Chord,
  stroke: StrokeIndex?,       // the latest stroke since the window gained the focus
  during: CompositionIndex?,  // the composition that was under way
}

// What an event turned out to be.
pub type Role = stroke(StrokeIndex) | echo | phantom | other

pub data Gestures {
  roles: List<Role> = [],  // one for each event
  strokes: List<Stroke> = [],
  compositions: List<Composition> = [],
  firings: List<Firing> = [],
  typings: List<Typing> = [],
}

pub fn rebuild(events: [Event], habits: Profile) -> Gestures {
  claim result.roles.size == events.size and result.agrees_with(events, habits)

  var builder = Builder { habits, events, classifier: Classifier(events, habits) }
  for at in 0..events.size { builder.step(at) }
  builder.gestures.typings = typings.all_in(builder.gestures, events, habits)
  builder.gestures
}

// These are the gestures of the events that have a role so far.
pub spec fn Gestures.agrees_with(self, events: [Event], habits: Profile) -> Bool {
  @has_right_roles(events, habits)
    and @has_right_strokes(events, habits)
    and @has_right_firings(events, habits)
    and @has_right_keys_consumed(events, habits)
}

// Each keystroke has its stroke, and no other event has one.
pub spec fn Gestures.has_right_roles(self, events: [Event], habits: Profile) -> Bool {
  every at, role in @roles {
    (role == :phantom) == history.is_made_up(events, at, habits)
      and (role is :stroke(_)) == history.is_keystroke(events, at, habits)
      and (role != :echo or habits.echo_within_ms is not none)
      and if role is :stroke(index) { @is_stroke_at(index, at) }
  }
}

pub spec fn Gestures.has_right_strokes(self, events: [Event], habits: Profile) -> Bool {
  every index, stroke in @strokes {
    @roles.get(stroke.at) == Role.stroke(index)
      and events.get(stroke.at) is some(event)
      and keyboard.is_press(event, stroke.key)
      and is_classified(stroke, events, habits)
      and history.keyboard_at(events, stroke.at + 1, habits) is some(board)
      and has_modifiers_of(stroke, board)
  }
}

// Each shortcut has its firing, which answers the latest keystroke.
pub spec fn Gestures.has_right_firings(self, events: [Event], habits: Profile) -> Bool {
  (every at in 0..@roles.size {
    if events.get(at) is some(event) and event.action is :app_shortcut(_) {
      any firing in @firings { firing.at == at }
    }
  })
    and every firing in @firings {
      events.get(firing.at) is some(event)
        and event.action is :app_shortcut(chord)
        and chord == firing.chord
        and (firing.during is not none) == history.is_composing(events, firing.at)
        and @is_stroke_at(firing.stroke, history.last_keystroke(events, firing.at, habits))
        and if firing.stroke is some(index) { @strokes[index].replies.has(firing.at) }
    }
}

pub spec fn Gestures.has_right_keys_consumed(self, events: [Event], habits: Profile) -> Bool {
  every stroke in @strokes {
    (stroke.composition is not none) == history.is_consumed(events, @roles, stroke.at, habits)
  }
}

// The stroke with this index is the event at this position, or else there's neither.
pub spec fn Gestures.is_stroke_at(self, index: StrokeIndex?, at: Int?) -> Bool {
  if index is some(it) { it < @strokes.size and at == Int(@strokes[it].at) } else { at is none }
}

pub spec fn has_modifiers_of(stroke: Stroke, board: Keyboard) -> Bool {
  every modifier: Modifier {
    stroke.down.has(modifier) == (board.state(:modifier(modifier, :either)) == :down)
      and stroke.unknown.has(modifier) == (board.state(:modifier(modifier, :either)) == :unknown)
  }
}

// A key that may only be held isn't counted as pressed again, and one that's plainly pressed is.
pub spec fn is_classified(stroke: Stroke, events: [Event], habits: Profile) -> Bool {
  if stroke.kind == :fresh {
    not history.looks_like_repeat(events, stroke.at, habits)
  } else {
    not history.is_plainly_new(events, stroke.at, habits)
  }
}

// How the latest composition stands. No earlier one can be taken up again.
type Composing =
  | finished  // or there has been none
  | under_way
  | interrupted  // The focus has come back since, and it may or may not have outlasted that.

type Builder {
  habits: read Profile,
  events: [Event],
  gestures: Gestures = Gestures {},
  keyboard: Keyboard = Keyboard.new(),
  classifier: Classifier,
  last_stroke: StrokeIndex? = none,
  last_ordinary: StrokeIndex? = none,  // the latest stroke of a key that isn't a modifier
  has_echoed: Bool = false,            // since that stroke
  ordinary_since_focus: Size = 0,      // how many such strokes have come since the focus did
  composing: Composing = :finished,
  just_ended: (CompositionIndex, Milliseconds)? = none,  // its last key may be yet to come
}

fn Builder.step(edit self, at: At) {
  proved require @has_read(at)
  claim @gestures.roles.size == at + 1
  claim @has_press_facts(at + 1)
  claim @has_firing_facts(at + 1)
  claim @has_composing_facts(at + 1)
  claim @gestures.has_right_roles(@events, @habits)
  claim @gestures.has_right_strokes(@events, @habits)
  claim @gestures.has_right_firings(@events, @habits)
  claim @gestures.has_right_keys_consumed(@events, @habits)

  proof history.focus_agrees(@events, at, @habits)
  event = @events[at]
  role = if presses.is_phantom(@events, at, @habits) {
    @keyboard.observe_phantom()
    Role.phantom
  } else {
    @add(at, event)
  }

  @classifier.observe(at, is_made_up: role == :phantom)
  @gestures.roles.push(role)
}

inline fn Builder.add(edit self, at: At, event: Event) -> Role {
  if event.action is :app_text(_) | :app_shortcut(_) and @last_stroke is some(stroke) {
    @gestures.strokes[stroke].replies.push(at)
  }

  var role = Role.other
  match event.action {
    :down(key, is_marked_repeat) => return @add_press(at, event, key, is_marked_repeat)
    :focus => {
      @last_stroke = none
      @ordinary_since_focus = 0

      // Not on blur, since a system often commits just after the focus has gone.
      if @composing == :under_way { @composing = :interrupted }
    }
    :start => _ = @open_composition(at, is_resumed: false)
    :update(text) => {
      composition = @open_composition(at, @has_survived())
      if not text.is_empty() { @gestures.compositions[composition].draft = text }
    }
    :commit(text) if @is_echoed_commit(text) => {
      role = :echo
      @composing = :finished
    }
    :commit(text) => @end_composition(at, text, @has_survived())
    :cancel => if @composing != :finished { @end_composition(at, none, is_resumed: true) }
    :app_shortcut(chord) =>
      @gestures.firings.push(Firing { at, chord, stroke: @last_stroke, during: @under_way() })
    :up(_) | :blur | :layout(_) | :caps_lock(_) | :app_text(_) | :app_holds(_) => {}
  }

  @keyboard.observe(event, @habits)
  role
}

inline fn Builder.add_press(
  edit self,
  at: At,
  event: Event,
  key: Key,
  is_marked_repeat: Bool,
) -> Role {
  last_end = @gestures.compositions.last()?.end
  kind = @classifier.kind_of(at, key, is_marked_repeat, @keyboard, last_end)
  @keyboard.observe(event, @habits)
  if not @keyboard.is_focused { return :other }
  if kind == :echo {
    @has_echoed = true
    return :echo
  }

  down = @modifiers_that_are(:down)
  unknown = @modifiers_that_are(:unknown)
  @gestures.strokes.push(Stroke { at, key, kind, down, unknown })
  stroke = @gestures.strokes.size - 1
  @last_stroke = stroke
  if @under_way() is some(composition) { @consume(stroke, composition) }
  if key is :ordinary(_) {
    @last_ordinary = stroke
    @ordinary_since_focus += 1
    @has_echoed = false
    if @just_ended.take() is some((composition, time)) {
      if presses.is_within(event.time - time, @habits.compose_tail_ms) {
        @consume(stroke, composition)
        @gestures.compositions[composition].tail = stroke
      }
    }
  }

  :stroke(stroke)
}

// An input method may commit once for a press, and once more for its echo.
fn Builder.is_echoed_commit(self, text: Str) -> Bool {
  @has_echoed
    and @composing != :under_way
    and not @has_survived()
    and @last_ordinary is some(stroke)
    and @gestures.strokes[stroke].composition is some(composition)
    and @gestures.compositions[composition].text == text
}

fn Builder.under_way(self) -> CompositionIndex? {
  if @composing == :under_way { @gestures.compositions.size - 1 } else { none }
}

// Whether an interrupted composition is taken to have outlasted the loss of focus. An update or a
// commit needs no start, so after more than one key it's taken for a new composition's.
fn Builder.has_survived(self) -> Bool { @composing == :interrupted and @ordinary_since_focus <= 1 }

// Returns the composition that's under way. If there's none, it resumes the interrupted one or
// starts another.
fn Builder.open_composition(edit self, at: At, is_resumed: Bool) -> CompositionIndex {
  if @under_way() is some(composition) { return composition }
  if not is_resumed { @gestures.compositions.push(Composition { start: at }) }
  composition = @gestures.compositions.size - 1
  @composing = :under_way
  if @last_ordinary is some(stroke) {
    lead = @events[at].time - @events[@gestures.strokes[stroke].at].time
    is_lone_key = is_resumed and @ordinary_since_focus == 1
    if is_lone_key or presses.is_within(lead, @habits.compose_lead_ms) {
      @consume(stroke, composition)
    }
  }

  composition
}

fn Builder.end_composition(edit self, at: At, text: Text?, is_resumed: Bool) {
  composition = @open_composition(at, is_resumed)
  @gestures.compositions[composition].end = at
  @gestures.compositions[composition].text = text
  @composing = :finished
  @just_ended = (composition, @events[at].time)
}

// A key that ends one composition and starts the next stays with the first.
fn Builder.consume(edit self, stroke: StrokeIndex, composition: CompositionIndex) {
  if @gestures.strokes[stroke].composition is not none { return }
  @gestures.strokes[stroke].composition = composition
  @gestures.compositions[composition].strokes.push(stroke)
}

fn Builder.modifiers_that_are(self, state: State) -> List<Modifier> {
  claim every modifier: Modifier {
    result.has(modifier) == (@keyboard.state(:modifier(modifier, :either)) == state)
  }

  Modifier.all.filter(modifier => @keyboard.state(:modifier(modifier, :either)) == state)
}

// The stroke as a chord, such as Ctrl+S.
pub fn Stroke.chord(self) -> Text {
  others = @down.filter(modifier => @key.as_modifier() != modifier)
  others.map(modifier => "{modifier.label}+").join("") + "{@key}"
}
