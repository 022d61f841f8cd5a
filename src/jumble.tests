// Draws a profile, and a recording for it. Recorders have bugs too, so the events come in any
// order, sensible or not.
import random
import ./analysis { Analysis }
import ./keys { Key, Modifier }
import ./layouts { Combination, Layout }
import ./profile { Milliseconds, Phantom, Profile, Repeats }
import ./recording
import ./samples { one_of }

pub table Line  | text: Str {
  ctrl_down     | "down LeftCtrl"
  ctrl_up       | "up LeftCtrl"
  twin_down     | "down RightCtrl"
  twin_up       | "up RightCtrl"
  either_down   | "down Ctrl"
  either_up     | "up Ctrl"
  alt_gr_down   | "down AltGr held=Ctrl+AltGr"
  alt_gr_as_alt | "down AltGr held=Ctrl+Alt"
  alt_gr_up     | "up AltGr"
  alt_down      | "down LeftAlt"
  alt_up        | "up LeftAlt held=Alt"
  meta_down     | "down LeftMeta"
  s_down        | "down S"
  s_repeat      | "down S repeat held=none"
  s_up          | "up S"
  process_down  | "down Process"
  process_up    | "up Process"
  blur          | "blur"
  focus         | "focus"
  focus_held    | "focus held=Ctrl"
  focus_both    | "focus held=Ctrl+Alt"
  caps_lock_up  | "up CapsLock"
  caps_lock_on  | "capslock on"
  caps_lock_off | "capslock off"
  layout        | "layout first"
  other_layout  | "layout second"
  start         | "compose start"
  commit        | `compose commit "s"`
  cancel        | "compose cancel"
  typed         | `app text "s"`
  typed_other   | `app text "."`
  save          | "app shortcut Ctrl+S"
  bare          | "app shortcut S"
  tap           | "app shortcut Ctrl"
  processed     | "app shortcut Ctrl+Process"
  renamed       | "app shortcut Ctrl+Alt+S"
  holds         | "app holds Ctrl+S"
  holds_both    | "app holds Ctrl+Alt"
  holds_process | "app holds Process"
  holds_none    | "app holds none"
}

// These fall on both sides of each time in a drawn profile.
pub table Pause | ms: Int {
  instant       | 0
  tick          | 1
  short         | 100
  long          | 2000
}

// A generated list shrinks well but is short, so a longer run of random lines follows it.
pub data Jumble { first: List<(Line, Pause)>, more: u8, seed: u32 }

pub data Case { habits: Profile, source: Text }

// A test that calls this runs on a profile with many habits, and on a drawn one for each kind of
// repeat.
pub fn Jumble.case(self, also_favored: [Line] = []) -> Case {
  var rng = random.new(@seed)
  source = @source(also_favored, edit rng)
  repeats: Repeats? = each(none, Repeats.flagged, Repeats.unflagged(100), Repeats.paired(1))
  var habits = if repeats is some(it) { drawn_habits(it, edit rng) } else { many_habits() }
  for name in ["first", "second"] {
    habits.layouts[name] = drawn_layout(habits.typing_modifiers, edit rng)
  }

  Case { habits, source }
}

// The same, with many texts that are checked against a layout.
pub fn Jumble.typing_case(self) -> Case {
  @case([:layout, :caps_lock_off, :ctrl_up, :s_down, :s_down, :typed, :typed_other])
}

pub fn Case.analyzed(self) -> Analysis {
  analysis.analyze(recording.events_of(@source.lines(), @habits), @habits)
}

// Each recording favors a few kinds of line, so that a run of just the right ones isn't rare.
fn Jumble.source(self, also_favored: [Line], edit rng: random.Rng) -> Text {
  favored = List.filled_by(6, _ => one_of(Line.all, edit rng)) + also_favored
  var steps = copy @first
  for _ in 0..@more {
    line = if rng.below(3) == 0 { one_of(Line.all, edit rng) } else { one_of(favored, edit rng) }
    steps.push((line, one_of(Pause.all, edit rng)))
  }

  var source = "system any", time = 0
  for (line, pause) in steps {
    time += pause.ms
    source += "\n{time} {line.text}"
  }

  source
}

fn many_habits() -> Profile {
  Profile {
    ..samples.with_phantom(),
    repeats: :paired(1),
    echo_within_ms: 1,
    releases_hidden_by: [:meta],
    compose_lead_ms: 1,
    compose_tail_ms: 1,
  }
}

const left_ctrl = Key.modifier(:ctrl, :left)
const process = Key.ordinary("Process")
const times: List<Milliseconds?> = [none, 0, 1, 100]
const modifier_lists: List<List<Modifier>> = [[], [:ctrl], [:meta], [:alt, :alt_gr]]

const key_lists: List<List<Key>> = [
  [],
  [process],
  [process, :ordinary("S")],
  [process, left_ctrl.family()],
]

const phantoms: List<Phantom?> = [
  none,
  Phantom { key: left_ctrl, before: :modifier(:alt_gr, :either), within_ms: 1 },
  Phantom { key: left_ctrl, before: :modifier(:alt_gr, :either), within_ms: 100 },
  Phantom { key: left_ctrl, before: :ordinary("S"), within_ms: 1 },
  Phantom { key: process, before: :ordinary("S"), within_ms: 1 },
]

fn drawn_habits(repeats: Repeats, edit rng: random.Rng) -> Profile {
  Profile {
    repeats,
    held_is_from: if rng.below(2) == 0 { :before } else { :after },
    echo_within_ms: one_of(times, edit rng),
    phantom: one_of(phantoms, edit rng),
    one_release_for: one_of(modifier_lists, edit rng),
    releases_hidden_by: one_of(modifier_lists, edit rng),
    typing_modifiers: one_of(modifier_lists + [[:ctrl, :alt, :alt_gr]], edit rng),
    compose_lead_ms: one_of(times, edit rng),
    compose_tail_ms: one_of(times, edit rng),
    compose_forwards: one_of(key_lists, edit rng),
    stand_ins: one_of(key_lists, edit rng),
    keys: samples.plain().keys,
  }
}

// There are few texts, so that several entries often give the same one.
const texts: List<Text> = ["s", ".", "!", ""]

fn drawn_layout(typing_modifiers: [Modifier], edit rng: random.Rng) -> Layout {
  var layout: Layout = Map()
  for key in ["S", "Process"] {
    var lists: List<List<Modifier>> = [[]]
    for modifier in Modifier.all {
      if typing_modifiers.has(modifier) and rng.below(4) > 0 {
        lists += lists.map(list => list + [modifier])
      }
    }

    edit entries = layout.get_or_insert(key, Map())
    for modifiers in lists {
      entries[Combination { modifiers }] = one_of(texts, edit rng)
      if rng.below(2) == 0 {
        entries[Combination { modifiers, has_caps_lock: true }] = one_of(texts, edit rng)
      }
    }
  }

  layout
}
