import ./analysis { analyze }
import ./profile
import ./samples { windows }

fn windows_divergences(script: Str) -> Int {
  habits = profile.parse(windows)
  analyze(samples.events(script, habits), habits).divergence_count()
}

const ctrl_s = "900 down 0x53; 901 app shortcut Ctrl+S"
const dead_key = `0 down 0xDE; 1 compose start; 50 down 0x58; 51 app text "´x"`

// The limits in README.md that a recorder or an app can avoid, each with its ways around it.
test windows_divergences {
  "0 down 0xA4; 1 blur; 9 focus held=none"                   => 1
  "0 down 0xA4; 1 blur; 1 app holds none; 9 focus held=none" => 0

  "0 down 0x11; 5 down 0x11; 9 up 0x11; {ctrl_s}"            => 1
  "0 down 0xA2; 5 down 0xA3; 9 up 0xA2; {ctrl_s}"            => 0
  "0 down 0x11; 5 down 0x11; 9 up 0x11 held=Ctrl; {ctrl_s}"  => 0

  dead_key + `; 51 compose commit "´"`                       => 1
  dead_key + `; 51 compose commit "´x"`                      => 0
}
