import ./gestures
import ./profile { Profile, Repeats }
import ./samples

fn repeats_in(repeats: Repeats, script: Str) -> Text {
  habits = Profile { ..samples.plain(), repeats }
  events = samples.events(script, habits)
  "{all_in(gestures.rebuild(events, habits).strokes, events).map(hold => hold.later_repeats)}"
}

// A repeat after a real release belongs to a press that went unseen.
test repeats_in {
  :flagged, "0 down A; 500 down A repeat; 530 down A repeat"         => "[2]"
  :flagged, "0 down A; 50 up A; 900 down A repeat"                   => "[0, 0]"
  :paired(1), "0 down A; 500 up A; 500 down A; 530 up A; 530 down A" => "[2]"
  :paired(1), "0 down A; 50 up A; 900 up A; 900 down A"              => "[0, 0]"
}
