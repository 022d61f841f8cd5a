// These tests run the real main on a simulated machine, and try its command line and the files that
// it refuses. Those in end_to_end/ use the same machine, and try its reports, by topic.
import server/scenarios { CommandResult, run_command, start_command, write_file }
import ./samples { macos, windows, x11 }

const cut_down_windows = `{"repeats": {"unflagged": 1000}, `
  + `"phantom": {"key": "LeftCtrl", "before": "AltGr", "within_ms": 1}, `
  + `"typing_modifiers": ["Shift", "AltGr"], "stand_ins": ["Process"], `
  + `"keys": {"0x12": "Alt", "0x46": "F", "0x51": "Q", "0xA2": "LeftCtrl", "0xA3": "RightCtrl", `
  + `"0xA4": "LeftAlt", "0xA5": "AltGr", "0xE5": "Process"}}`

const cut_down_macos = `{"repeats": "flagged", "typing_modifiers": ["Shift", "Alt"], `
  + `"compose_lead_ms": 10, "compose_tail_ms": 5, "keys": {"0": "A", "36": "Enter", "53": "Escape"}}`

const windows_with_layouts = """
  \{"repeats": \{"unflagged": 1000}, "phantom": \{"key": "LeftCtrl", "before": "AltGr", "within_ms": 1},
   "one_release_for": ["Shift"], "typing_modifiers": ["Shift", "AltGr"], "compose_lead_ms": 10,
   "keys": \{"0x09": "Tab", "0x14": "CapsLock", "0x20": "Space", "0x31": "1", "0x48": "H", "0x49": "I",
     "0x51": "Q", "0x56": "V", "0xA0": "LeftShift", "0xA1": "RightShift", "0xA2": "LeftCtrl",
     "0xA3": "RightCtrl", "0xA4": "LeftAlt", "0xA5": "AltGr", "0xDE": "Quote"},
   "layouts": \{
     "us": \{
       "H": \{"none": "h", "Shift": "H", "CapsLock": "H", "CapsLock+Shift": "h"},
       "I": \{"none": "i", "Shift": "I", "CapsLock": "I", "CapsLock+Shift": "i"},
       "Q": \{"none": "q", "Shift": "Q", "CapsLock": "Q", "CapsLock+Shift": "q"},
       "V": \{"none": "v", "Shift": "V", "CapsLock": "V", "CapsLock+Shift": "v"},
       "1": \{"none": "1", "Shift": "!"},
       "Space": \{"none": " "},
       "Quote": \{"none": "'", "Shift": "\\""}},
     "de": \{
       "H": \{"none": "h", "Shift": "H", "CapsLock": "H", "CapsLock+Shift": "h"},
       "Q": \{"none": "q", "Shift": "Q", "CapsLock": "Q", "CapsLock+Shift": "q", "AltGr": "@", "AltGr+Shift": ""},
       "Quote": \{"none": "ä", "Shift": "Ä", "CapsLock": "Ä", "Shift+CapsLock": "ä"}}}}
  """

// The machine has three folders of profiles, and a recording in which nothing goes wrong.
pub fn with_tool(scene: fn()) {
  scenarios.run(
    main,
    autostart: false,
    files: [
      ("profiles/windows.json", windows),
      ("profiles/macos.json", macos),
      ("profiles/x11.json", x11),
      ("cut-down/windows.json", cut_down_windows),
      ("cut-down/macos.json", cut_down_macos),
      ("two-layouts/windows.json", windows_with_layouts),
      ("quiet.keys", "system x11\n0 down 38\n80 up 38\n"),
    ],
    scene,
  )
}

// Runs the command on the recording, as r.keys, with one of those folders.
pub fn expect_report(
  source: Str,
  exit_code: u8,
  stdout: Str,
  flags: Str = "",
  profiles: Str = "profiles",
) {
  with_tool(() => {
    write_file("r.keys", source)
    expect run_command("-p {profiles} {flags} r.keys") == CommandResult { exit_code, stdout }
  })
}

const examples = embed "../examples/"

pub fn example_file(name: Str) -> [u8] {
  (examples.first_where(file => file.0 == name) else panic("an example's name")).1
}

pub table Example | file: Str     | exit_code: u8 {
  stuck_alt       | "alt-tab"     | 1
  composing       | "enter-sends" | 1
  doubled         | "twice"       | 1
  undecided       | "no-evidence" | 0
  mistyped        | "capitals"    | 1
}

const quiet_report =
  "quiet.keys (x11): no divergence found\nKeys: 1 fresh press.\nShortcuts: none.\n"

test "a recording is read with its system's profile" with scenarios {
  with_tool(() => {
    expect run_command("-p profiles quiet.keys") == CommandResult { stdout: quiet_report }
  })
}

test "each example gives the report that's kept beside it" with scenarios {
  example = each(Example.all)
  with_tool(() => {
    write_file("{example.file}.keys", example_file("{example.file}.keys"))
    expect run_command("-p profiles {example.file}.keys") == CommandResult {
      exit_code: example.exit_code,
      stdout: example_file("{example.file}.out").utf8_lossy(),
    }
  })
}

const readme: [u8] = embed "../README.md"

test "README.md shows the first example's recording and report as they are" {
  expect readme.contains(example_file("alt-tab.keys"))
  expect readme.contains(example_file("alt-tab.out"))
}

test "the command needs profiles and a recording" with scenarios {
  with_tool(() => {
    expect run_command(each("quiet.keys", "-p profiles")).exit_code == 2
    expect run_command("--help").stdout.contains("usage")
  })
}

test "lost output is reported" with scenarios {
  with_tool(() => {
    process = start_command("-p profiles quiet.keys")
    process.close_output()
    expect process.wait_for_exit(1m) == 3
  })
}

test "a recording's text can't drive the terminal" with scenarios {
  with_tool(() => {
    typed = "0 app text \"\u{9b}2J\u{202e}\"\n"
    write_file("sly.keys", "system x11\n0 down 38\n{typed}{typed}")
    sly = run_command("-p profiles sly.keys")
    expect sly.exit_code == 1
    expect not sly.stdout.contains("\u{9b}") and not sly.stdout.contains("\u{202e}")
  })
}

test "an unreadable recording is named, and the others are still read" with scenarios {
  with_tool(() => {
    write_file("bad.keys", "system x11\n0 down 999\n")
    expect run_command("-p profiles bad.keys gone.keys quiet.keys") == CommandResult {
      exit_code: 2,
      stdout: quiet_report,
      stderr: "stayed-down: bad.keys:2: the profile has no key with the code \"999\"\n"
        + "stayed-down: gone.keys: no such file or folder\n",
    }
  })
}

test "a time that goes back exits 2, though the next recording has a divergence" with scenarios {
  with_tool(() => {
    write_file(
      "back.keys",
      """
        system windows
        100 down 0x41
        99 up 0x41
        """,
    )
    write_file(
      "ignored.keys",
      """
        system windows
        0 down 0xA2
        100 blur
        2000 focus held=Ctrl
        4000 down 0x53
        4001 app shortcut S
        4050 up 0x53
        4100 up 0xA2 held=none
        """,
    )
    expect run_command("-p profiles back.keys ignored.keys") == CommandResult {
      exit_code: 2,
      stdout: """
        ignored.keys (windows): 1 divergence

        line 5: missed modifier: the app believed Ctrl was up, but it was down
          Its press never reached the app, or the app forgot it on losing the focus.
          Meanwhile 1 key was pressed and 1 shortcut fired.
          2 | 0 down 0xA2 (LeftCtrl)             <- the app sees Ctrl go down
          3 | 100 blur                           <- the focus is lost
          4 | 2000 focus held=Ctrl               <- the focus is back; Ctrl is down from here
          5 | 4000 down 0x53 (S)                 <- the first key that it affects
          6 | 4001 app shortcut S                <- the app acts on it
          7 | 4050 up 0x53 (S)
          8 | 4100 up 0xA2 held=none (LeftCtrl)  <- it ends here

        Keys: 2 fresh presses.
        Shortcuts: 1 wrong.

        """,
      stderr: "stayed-down: back.keys:3: this event is earlier than the one above it\n",
    }
  })
}

test "an unknown layout makes its recording unreadable, and is named" with scenarios {
  with_tool(() => {
    write_file("other.keys", "system x11\n0 layout dvorak\n")
    expect run_command("-p profiles other.keys quiet.keys") == CommandResult {
      exit_code: 2,
      stdout: quiet_report,
      stderr: "stayed-down: other.keys:2: the profile has no layout named \"dvorak\"\n",
    }
  })
}

test "a recording can't name a profile outside the folder" with scenarios {
  with_tool(() => {
    write_file("x11.json", x11)
    write_file("sly.keys", "system ../x11\n")
    sly = run_command("-p profiles sly.keys")
    expect sly.exit_code == 2 and sly.stdout == ""
  })
}

test "a missing or broken profile is named" with scenarios {
  with_tool(() => {
    write_file("new.keys", "system haiku\n")
    expect run_command("-p profiles new.keys") == CommandResult {
      exit_code: 2,
      stderr: "stayed-down: profiles/haiku.json: no such file or folder\n",
    }

    write_file("profiles/haiku.json", `{"keys": {}}`)
    broken = run_command("-p profiles new.keys")
    expect broken.exit_code == 2
    expect broken.stderr.starts_with("stayed-down: profiles/haiku.json: \"repeats\"")
  })
}

test "a profile with a misspelled key is refused, and the other recordings are read"
    with scenarios {
  with_tool(() => {
    write_file(
      "profiles/windows.json",
      cut_down_windows.replace(`"key": "LeftCtrl"`, `"key": "LeftControl"`),
    )
    write_file(
      "r.keys",
      """
        system windows
        0 down 0xA2
        0 down 0xA5
        100 down 0x51
        101 app shortcut Ctrl+AltGr+Q
        150 up 0x51
        200 up 0xA2
        200 up 0xA5
        """,
    )
    stderr: Text =
      `stayed-down: profiles/windows.json: "phantom" names "LeftControl", which isn't in "keys"`
        + "\n"
    expect run_command("-p profiles r.keys") == CommandResult { exit_code: 2, stderr }
    expect run_command("-p profiles r.keys quiet.keys")
      == CommandResult { exit_code: 2, stdout: quiet_report, stderr }
  })
}

// Why a profile is refused, if this is all that its layout "de" has.
fn layout_refusal(layout: Str) -> Text {
  var reason = ""
  with_tool(() => {
    write_file(
      "profiles/x11.json",
      `{"repeats": "flagged", "typing_modifiers": ["Shift", "AltGr"], `
        + `"keys": {"38": "A", "50": "LeftShift"}, "layouts": {"us": {}, "de": {`
        + layout
        + "}}}",
    )
    refused = run_command("-p profiles quiet.keys")
    expect refused.exit_code == 2 and refused.stdout == ""
    reason = refused.stderr.trim_prefix("stayed-down: profiles/x11.json: ").trim()
  })

  reason
}

test "a bad layout is refused with its name and the key's" with scenarios {
  (layout, reason) = each(
    (`"Z": {"none": "z"}`, `"layouts.de.Z": isn't an ordinary key in "keys"`),
    (`"LeftShift": {"none": ""}`, `"layouts.de.LeftShift": isn't an ordinary key in "keys"`),
    (`"A": {}`, `"layouts.de.A": has no entry for "none"`),
    (`"A": {"none": "a", "CapsLock+Shift": "a"}`, `"layouts.de.A": has no entry for "Shift"`),
    (
      `"A": {"none": "a", "Shift": "A", "AltGr": "^"}`,
      `"layouts.de.A": has no entry for "AltGr+Shift"`,
    ),
    (
      `"A": {"none": "a", "Alt": "å"}`,
      `"layouts.de.A": names Alt, which isn't in "typing_modifiers"`,
    ),
    (
      `"A": {"none": "a", "NumLock": "4"}`,
      `"layouts.de.A.NumLock": its name must be none, or typing modifiers and CapsLock joined by +`,
    ),
    (`"A": {"none": "a", "none": "a"}`, `"layouts.de.A.none": appears twice`),
    (
      `"A": {"none": "a", "Shift": "A", "CapsLock+Shift": "a", "Shift+CapsLock": "a"}`,
      `"layouts.de.A.Shift+CapsLock": appears twice`,
    ),
  )
  expect layout_refusal(layout) == reason
}
