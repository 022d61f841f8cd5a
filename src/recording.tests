import ./samples

fn action_of(line: Str) -> Action { samples.events("0 {line}")[0].action }

test action_of {
  "down A"                    => :down(:ordinary("A"), false)
  "down A repeat held=Shift"  => :down(:ordinary("A"), true)
  "up\tLeftAlt"               => :up(:modifier(:alt, :left))
  "blur"                      => :blur
  "focus held=none"           => :focus
  "capslock on"               => :caps_lock(true)
  "capslock off"              => :caps_lock(false)
  "compose start"             => :start
  `compose update "´"`        => :update("´")
  `compose commit "\u00e9"`   => :commit("é")
  "compose cancel"            => :cancel
  `app  text  "a  held=b # "` => :app_text("a  held=b # ")
  "app shortcut Ctrl+S"       => :app_shortcut(Chord { modifiers: [:ctrl], key: "S" })
  "app shortcut Alt"          => :app_shortcut(Chord { modifiers: [:alt], key: none })
  "app holds none"            => :app_holds([])
  "app holds LeftAlt+S"       => :app_holds([:modifier(:alt, :either), :ordinary("S")])
}

test "a list of held modifiers may be missing, empty or full" {
  events = samples.events("0 down A; 0 up A held=none; 0 focus held=Ctrl+Shift")
  expect events[0].held is none
  expect events[1].held is some([])
  expect events[2].held is some([:ctrl, :shift])
}

fn problem_of(script: Str) -> Problem? {
  _ = samples.events(script) catch bad { return bad.problem }
  none
}

test problem_of {
  "down A"                   => :bad_time
  "-1 down A"                => :bad_time
  "9223372036854775808 blur" => :bad_time
  "9223372036854775807 blur" => none
  "5 blur; 4 focus"          => :time_goes_back
  "5"                        => :bad_event
  "5 up A repeat"            => :bad_event
  "5 blur held=none"         => :bad_event
  "5 capslock"               => :bad_event
  "5 capslock maybe"         => :bad_event
  "5 layout"                 => :bad_event
  "5 layout us"              => :unknown_layout("us")
  "5 app text a"             => :bad_text
  "5 compose commit"         => :bad_text
  "5 down Z"                 => :unknown_code("Z")
  "5 app shortcut Ctrl+Z"    => :unknown_key("Z")
  "5 app shortcut Ctrl+"     => :unknown_key("")
  "5 app shortcut A+S"       => :not_a_modifier("A")
  "5 down A held="           => :not_a_modifier("")
}

test "a layout is selected by its whole name" {
  habits = samples.with_layouts(`{"us": {}, "us intl": {}}`)
  name = each("us", "us intl")
  expect samples.events("0 layout  {name} ", habits)[0].action == :layout(name)
}

test "comments and blank lines are skipped, and still counted" {
  lines = "# by Ann\n\nsystem x11\n  # here it comes\n7 blur\n".lines()
  expect system_of(lines) == "x11"
  expect events_of(lines, samples.plain()) == [Event { line: 5, time: 7, action: :blur }]
}

test "a recording has to name its system" {
  expect system_of("".lines()) fails BadLine { line: 1, problem: :no_system }
  expect system_of("\n0 blur".lines()) fails BadLine { line: 2, problem: :no_system }
}

test "a chord is the same in whatever order its modifiers are written" {
  (first, second) = (each(Modifier.all).label, each(Modifier.all).label)
  suffix = each("", "+S")
  expect action_of("app shortcut {first}+{second}{suffix}")
    == action_of("app shortcut {second}+{first}{suffix}")
}
