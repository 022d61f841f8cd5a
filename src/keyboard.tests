import ./samples

fn state_after(script: Str, name: Str, habits: Profile = samples.plain()) -> State {
  var keyboard = Keyboard.new()
  for event in samples.events(script, habits) { keyboard.observe(event, habits) }
  keyboard.state(Key.named(name) else panic("a key's name"))
}

test state_after {
  "", "A"                                         => :up
  "0 down A", "A"                                 => :down
  "0 down A; 1 up A", "A"                         => :up
  "0 down LeftAlt; 1 down RightAlt; 2 up LeftAlt", "Alt" => :down
  "0 down Ctrl; 1 up Ctrl", "Ctrl"                => :up

  "0 down A; 1 blur; 2 focus", "A"                => :unknown
  "0 blur; 2 focus", "A"                          => :unknown
  "0 down A; 2 focus", "A"                        => :unknown
  "0 blur; 2 focus held=none", "A"                => :unknown
  "0 blur; 2 focus; 3 down S; 4 app holds A", "A" => :unknown
  "0 blur; 2 focus; 3 down A repeat", "A"         => :down
  "0 blur; 1 up A; 2 focus", "A"                  => :up
  "0 blur; 2 focus; 3 up LeftAlt", "LeftAlt"      => :up
  "0 blur; 2 focus; 3 up LeftAlt", "Alt"          => :unknown

  "0 down LeftAlt; 1 blur; 2 focus held=none", "Alt" => :up
  "0 blur; 2 focus held=Alt", "Alt"               => :down
  "0 blur; 2 focus held=Alt", "LeftAlt"           => :unknown
  "0 down LeftAlt; 1 down A held=none", "Alt"     => :up
  "0 down A held=Alt; 1 up LeftAlt", "Alt"        => :unknown
}

test "a list from before the event doesn't undo the event" {
  habits = Profile { ..samples.plain(), held_is_from: :before }
  expect state_after("0 down LeftAlt held=none", "Alt", habits) == :down
  expect state_after("0 down LeftAlt held=none; 1 up LeftAlt held=Alt", "Alt", habits) == :up
}

test "one release may stand for both keys" {
  habits = Profile { ..samples.plain(), one_release_for: [:shift] }
  expect state_after("0 down LeftShift; 1 down RightShift; 2 up RightShift", "Shift", habits) == :up
}

test "the release of a modifier's only key, on either side, shows that it's up" {
  (only, lacking) = each(("LeftAlt", "RightAlt"), ("RightAlt", "LeftAlt"))
  var habits = samples.plain()
  _ = habits.keys.swap_remove(lacking)
  earlier = each("0 focus", "0 focus held=Alt", "0 down Alt", "0 blur")
  expect state_after("{earlier}; 1 up {only}", "Alt", habits) == :up
  expect state_after("{earlier}; 1 up {only} held=Alt", "Alt", habits) == :down
}

test "a key whose release may be hidden is unknown" {
  habits = Profile { ..samples.plain(), releases_hidden_by: [:meta] }
  expect state_after("0 down LeftMeta; 1 down S; 2 up LeftMeta", "S", habits) == :unknown
  expect state_after("0 down LeftMeta; 2 up LeftMeta; 3 down S", "S", habits) == :down
}

test "a phantom in the list of held modifiers isn't evidence" {
  habits = samples.with_phantom()
  expect state_after("0 down AltGr held=Ctrl+AltGr; 1 down Q held=Ctrl+AltGr", "Ctrl", habits)
    == :up
  expect state_after("0 down Q held=Ctrl", "Ctrl", habits) == :down
}

// The states of Ctrl, Alt, AltGr and Shift.
fn modifiers_after(script: Str, habits: Profile) -> Text {
  "Ctrl Alt AltGr Shift".words().map(name => state_after(script, name, habits).name).join(" ")
}

fn modifiers_with_phantom(held_is_from: profile.HeldTiming, script: Str) -> Text {
  modifiers_after(script, Profile { ..samples.with_phantom(), held_is_from })
}

test modifiers_with_phantom {
  // Alt is AltGr's other name.
  :after, "0 down AltGr held=Ctrl+Alt+Shift"             => "up up down down"
  :after, "0 down LeftAlt; 1 down AltGr held=Ctrl+Alt"   => "up down down up"
  :after, "0 down RightCtrl; 1 down AltGr held=Alt"      => "up up down up"
  :after, "0 focus; 1 down AltGr held=Ctrl+Alt"          => "unknown unknown down up"
  :after, "0 focus held=Ctrl+Alt+AltGr"                  => "unknown unknown down up"
  :before, "0 down AltGr held=Ctrl; 1 up AltGr held=Alt" => "up up up up"

  // It may be.
  :after, "0 down AltGr; 1 focus held=Ctrl+Alt"          => "unknown unknown unknown up"
  :after, "0 focus; 1 down LeftAlt held=Ctrl+Alt+Shift"  => "unknown down unknown down"

  // Any other list is taken at its word.
  :after, "0 down Q held=Ctrl+Alt"                       => "down down up up"
  :after, "0 focus held=Alt"                             => "up down up up"
  :after, "0 down AltGr; 1 down Q held=none"             => "up up up up"
  :after, "0 down LeftAlt; 1 down AltGr held=Ctrl+AltGr" => "up up down up"
  :after, "0 down AltGr; 1 up AltGr held=Alt"            => "up down up up"
  :before, "0 down AltGr held=Ctrl+Alt"                  => "up down down up"
}

test "Alt in a list is only Alt where no Ctrl is made up for AltGr" {
  expect modifiers_after(each("0 down AltGr", "0 focus") + " held=Ctrl+Alt", samples.plain())
    == "down down up up"
}

test "any key may be a stand-in" {
  name = each("Process", "LeftCtrl", "Ctrl")
  habits = Profile { ..samples.plain(), stand_ins: [Key.named(name) else panic("a key's name")] }
  expect state_after("0 down {name}", name, habits) == :unknown
  expect state_after("0 down {name}; 1 up {name}", name, habits) == :up
}
