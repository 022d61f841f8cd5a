// How keystrokes are counted, and how `--gestures` lists them.
import server/scenarios { run_command, write_file }
import /src/main { expect_report, with_tool }

fn expect_gestures(script: Str, listed: [Text]) {
  with_tool(() => {
    write_file("r.keys", script.replace("; ", "\n"))
    lines = run_command("-g -p profiles r.keys").stdout.lines()
    expect lines.filter(line => line.starts_with("  line ")).map(line => Text(line.trim()))
      == listed
  })
}

test "the gestures can be listed" with scenarios {
  with_tool(() => {
    write_file(
      "typing.keys",
      """
        system windows
        0 down 0xA0
        10 down 0x41
        510 down 0x41
        540 down 0x41
        550 up 0xA0
        570 down 0x41
        580 up 0x41
        700 down 0xDE
        701 compose start
        800 down 0x45
        801 compose commit "é"
        900 compose start
        910 compose cancel
        920 compose start
        930 blur
        990 focus
        999 down 0x45
        """,
    )
    expect run_command("-g -p profiles typing.keys").stdout == """
      typing.keys (windows): no divergence found
        line 3: Shift+A, held for 2 repeats
        line 7: A, still held for 1 repeat
        line 10: composed "é" with Quote, E
        line 13: canceled composing
        line 15: left off composing
        line 18: E, pressed or still held (Ctrl, Alt, AltGr, Shift, Meta unknown)
      Keys: 4 fresh presses, 3 repeats, 1 that may be a repeat, 3 compositions.
      Shortcuts: none.

      """
  })
}

test "paired repeats are one held key, whose shortcuts are counted apart" with scenarios {
  expect_report(
    """
      system x11
      0 down 37
      100 down 52
      101 app shortcut Ctrl+Z
      600 up 52
      600 app holds Ctrl+Z
      600 down 52
      601 app shortcut Ctrl+Z
      630 up 52
      631 down 52
      632 app shortcut Ctrl+Z
      650 up 52
      700 up 37
      701 app holds none
      """,
    0,
    """
      r.keys (x11): no divergence found
        line 3: Ctrl+Z, held for 2 repeats
      Keys: 2 fresh presses, 2 repeats.
      Shortcuts: 1 correct, 2 on repeats.

      """,
    flags: "--gestures",
  )
}

test "a key that's held in a composition is listed once" with scenarios {
  expect_gestures(
    `system macos; 0 down 0; 1 compose start; 500 down 0 repeat; 530 down 0 repeat; 540 up 0; `
      + `900 down 36; 901 compose commit "あああ"`,
    [`line 3: composed "あああ" with A (held for 2 repeats), Enter`],
  )
}

test "repeats aren't put down to an earlier tap of the same key" with scenarios {
  expect_gestures(
    `system macos; 0 down 14; 50 up 14; 100 down 39; 101 compose start; 150 up 39; 200 down 14; `
      + `201 compose commit "é"; 700 down 14 repeat; 730 down 14 repeat`,
    ["line 2: E", `line 5: composed "é" with Quote, E`, "line 9: E, still held for 2 repeats"],
  )
}

test "repeats aren't put down to a tap from before the focus was lost" with scenarios {
  expect_gestures(
    "system macos; 0 down 14; 50 up 14; 100 blur; 9000 focus held=none; 9010 down 14 repeat",
    ["line 2: E", "line 6: E, still held for 1 repeat"],
  )
}

test "keys typed through a Windows input method aren't counted as repeats" with scenarios {
  expect_report(
    """
      system windows
      0 down 0xE5
      1 compose start
      50 up 0x4B
      200 down 0xE5
      250 up 0x41
      1900 down 0xE5
      1901 compose commit "か"
      1901 app text "か"
      1950 up 0x0D
      """,
    0,
    """
      r.keys (windows): no divergence found
      Keys: 2 fresh presses, 1 that may be a repeat, 1 composition.
      Shortcuts: none.

      """,
  )
}
