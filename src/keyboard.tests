import ./samples

fn state_after(script: Str, name: Str, habits: Profile = samples.plain()) -> State {
  var keyboard = Keyboard.new()
  for event in samples.events(script, habits) { keyboard.observe(event, habits) }
  keyboard.state(Key.named(name) else panic("a key's name"))
}

test state_after {
  "", "A"                                         => :up
  "0 down A", "A"                                 => :down
  "0 down A; 1 up A", "A"                         => :up
  "0 down LeftAlt; 1 down RightAlt; 2 up LeftAlt", "Alt" => :down
  "0 down Ctrl; 1 up Ctrl", "Ctrl"                => :up

  "0 down A; 1 blur; 2 focus", "A"                => :unknown
  "0 blur; 2 focus", "A"                          => :unknown
  "0 down A; 2 focus", "A"                        => :unknown
  "0 blur; 2 focus held=none", "A"                => :unknown
  "0 blur; 2 focus; 3 down S; 4 app holds A", "A" => :unknown
  "0 blur; 2 focus; 3 down A repeat", "A"         => :down
  "0 blur; 1 up A; 2 focus", "A"                  => :up
  "0 blur; 2 focus; 3 up LeftAlt", "LeftAlt"      => :up
  "0 blur; 2 focus; 3 up LeftAlt", "Alt"          => :unknown

  "0 down LeftAlt; 1 blur; 2 focus held=none", "Alt" => :up
  "0 blur; 2 focus held=Alt", "Alt"               => :down
  "0 blur; 2 focus held=Alt", "LeftAlt"           => :unknown
  "0 down LeftAlt; 1 down A held=none", "Alt"     => :up
  "0 down A held=Alt; 1 up LeftAlt", "Alt"        => :unknown
}

test "a list from before the event doesn't undo the event" {
  habits = Profile { ..samples.plain(), held_is_from: :before }
  expect state_after("0 down LeftAlt held=none", "Alt", habits) == :down
  expect state_after("0 down LeftAlt held=none; 1 up LeftAlt held=Alt", "Alt", habits) == :up
}

test "one release may stand for both keys" {
  habits = Profile { ..samples.plain(), one_release_for: [:shift] }
  expect state_after("0 down LeftShift; 1 down RightShift; 2 up RightShift", "Shift", habits) == :up
}

test "a key whose release may be hidden is unknown" {
  habits = Profile { ..samples.plain(), releases_hidden_by: [:meta] }
  expect state_after("0 down LeftMeta; 1 down S; 2 up LeftMeta", "S", habits) == :unknown
  expect state_after("0 down LeftMeta; 2 up LeftMeta; 3 down S", "S", habits) == :down
}

test "a phantom in the list of held modifiers isn't evidence" {
  habits = samples.with_phantom()
  expect state_after("0 down AltGr held=Ctrl+AltGr; 1 down Q held=Ctrl+AltGr", "Ctrl", habits)
    == :up
  expect state_after("0 down Q held=Ctrl", "Ctrl", habits) == :down
}

test "any key may be a stand-in" {
  name = each("Process", "LeftCtrl", "Ctrl")
  habits = Profile { ..samples.plain(), stand_ins: [Key.named(name) else panic("a key's name")] }
  expect state_after("0 down {name}", name, habits) == :unknown
  expect state_after("0 down {name}; 1 up {name}", name, habits) == :up
}
