// What `--from` leaves out of a report, and what it keeps.
import server/scenarios { CommandResult, run_command, write_file }
import /src/main { Example, example_file, expect_report, with_tool }

test "--from takes a whole number, 0 or more" with scenarios {
  value = each(" 1.5", " -1", "=-1", " 5s", " 1e1", " 0x1", " 1_0", " soon", "=", "")
  with_tool(() => {
    refused = run_command("-p profiles quiet.keys --from{value}")
    expect refused.exit_code == 2 and refused.stdout == ""
    expect refused.stderr.lines()[0].contains("--from")
  })
}

test "a recording whose events are all in the setup is unreadable" with scenarios {
  with_tool(() => {
    write_file("short.keys", "system windows\n0 down 0x41\n1 app text \"a\"\n50 up 0x41\n")
    write_file(
      "long.keys",
      """
        system windows
        0 down 0xA2 held=Ctrl
        100 down 0x4F held=Ctrl
        101 app shortcut Ctrl+O
        130 blur
        4000 focus held=none
        8000 down 0xA2 held=Ctrl
        8100 down 0x53 held=Ctrl
        8101 app shortcut Ctrl+S
        8150 up 0x53 held=Ctrl
        8200 up 0xA2 held=none
        """,
    )

    expect run_command("-p profiles --from 8200 short.keys long.keys") == CommandResult {
      exit_code: 2,
      stdout: "long.keys (windows, from 8200 ms): no divergence found\nKeys: none.\nShortcuts: none.\n",
      stderr: "stayed-down: short.keys: --from 8200 is after its last event, at 50 ms\n",
    }
  })
}

test "a recording with no events has an empty test" with scenarios {
  empty = "r.keys (x11, from 5 ms): no divergence found\nKeys: none.\nShortcuts: none.\n"
  expect_report("system x11\n", 0, empty, flags: "--from 5")
}

test "a bad line in the setup still makes a recording unreadable" with scenarios {
  with_tool(() => {
    write_file("bad.keys", "system x11\n0 down 999\n9 down 38\n")
    expect run_command("-p profiles --from 5 bad.keys") == CommandResult {
      exit_code: 2,
      stderr: "stayed-down: bad.keys:2: the profile has no key with the code \"999\"\n",
    }
  })
}

test "the first line gives the start of the test, even if that's 0" with scenarios {
  expect_report(
    """
      system windows
      0 down 0x41
      1 app text "a"
      50 up 0x41
      """,
    0,
    """
      r.keys (windows, from 0 ms): no divergence found
      Keys: 1 fresh press.
      Shortcuts: none.

      """,
    flags: "--from 0",
  )
}

test "--from 0 changes nothing but the first line" with scenarios {
  example = each(Example.all)
  with_tool(() => {
    write_file("r.keys", example_file("{example.file}.keys"))
    whole = run_command("-p profiles -g r.keys")
    (title, some(rest)) = whole.stdout.cut(')') else panic("the first line names the system")
    expect run_command("-p profiles -g --from 0 r.keys")
      == CommandResult { exit_code: example.exit_code, stdout: "{title}, from 0 ms){rest}" }
  })
}

test "the test begins with the events at just the time given" with scenarios {
  expect_report(
    """
      system windows
      100 down 0x41
      101 app text "a"
      102 app text "a"
      150 up 0x41
      4999 down 0x49
      5000 down 0x48
      5001 app text "h"
      5002 app text "h"
      5040 up 0x49
      5050 up 0x48
      """,
    1,
    """
      r.keys (windows, from 5000 ms): 1 divergence
        line 7: H

      line 9: doubled character: the app typed "h" again for one stroke of H
        7 | 5000 down 0x48 (H)  <- the keystroke
        8 | 5001 app text "h"   <- typed
        9 | 5002 app text "h"   <- typed again

      Keys: 1 fresh press.
      Shortcuts: none.

      """,
    flags: "--from 5000 --gestures",
  )
}

test "a clean test exits 0, whatever its setup left behind" with scenarios {
  expect_report(
    """
      system windows
      0 down 0xA2 held=Ctrl
      100 down 0x4F held=Ctrl
      101 app shortcut Ctrl+O
      130 blur
      4000 focus held=none
      8000 down 0xA2 held=Ctrl
      8100 down 0x53 held=Ctrl
      8101 app shortcut Ctrl+S
      8150 up 0x53 held=Ctrl
      8200 up 0xA2 held=none
      """,
    0,
    """
      r.keys (windows, from 5000 ms): no divergence found
      Keys: 2 fresh presses.
      Shortcuts: 1 correct.

      """,
    flags: "--from 5000",
  )
}

test "a stuck modifier from the setup is left out, though the test goes on listing it"
    with scenarios {
  expect_report(
    """
      system windows
      0 down 0x5B
      100 blur
      900 focus held=none
      901 app holds Meta
      7000 down 0x48
      7001 app text "h"
      7001 app holds Meta
      7100 down 0x49
      7101 app text "i"
      7101 app holds Meta
      """,
    0,
    """
      r.keys (windows, from 5000 ms): no divergence found
      Keys: 2 fresh presses.
      Shortcuts: none.

      """,
    flags: "--from 5000",
  )
}

// The first of the two keys that each one's stuck modifier spoils is in the setup.
test "a modifier that stuck in the setup is reported whole if it spoils the test" with scenarios {
  (file, start, counts) = each(
    ("alt-tab", 6402, "Shortcuts: 1 wrong."),
    ("capitals", 5002, "Characters: 1 correct, 1 wrong."),
  )
  with_tool(() => {
    write_file("r.keys", example_file("{file}.keys"))
    whole = run_command("-p profiles r.keys").stdout.split_text("\n\n").list()
    cut = run_command("-p profiles --from {start} r.keys")
    parts = cut.stdout.split_text("\n\n").list()
    expect cut.exit_code == 1 and parts[0].ends_with("from {start} ms): 1 divergence")
    expect parts.size == 3 and parts[1] == whole[1] and parts[2].contains(counts)
  })
}

test "an excerpt may quote the setup" with scenarios {
  expect_report(
    """
      system windows
      0 down 0xA2
      100 up 0xA2
      2000 down 0x53
      2001 app shortcut Ctrl+S
      2050 up 0x53
      """,
    1,
    """
      r.keys (windows, from 1000 ms): 1 divergence

      line 4: stuck modifier: the app believed Ctrl was down, but it was up
        The app was sent the release, but went on as if the key were down.
        Meanwhile 1 key was pressed and 1 shortcut fired. It lasted to the end of the recording.
        3 | 100 up 0xA2 (LeftCtrl)    <- Ctrl is up from here
        4 | 2000 down 0x53 (S)        <- the first key that it affects
        5 | 2001 app shortcut Ctrl+S  <- the app acts on it

      Keys: 1 fresh press.
      Shortcuts: 1 wrong.

      """,
    flags: "--from 1000",
  )
}

test "the counts are the test's, by a layout that the setup selected" with scenarios {
  expect_report(
    """
      system windows
      0 layout us
      0 capslock off
      100 down 0x48
      101 app text "h"
      150 up 0x48
      300 down 0xDE
      301 compose start
      350 up 0xDE
      500 down 0x41
      501 compose commit "á"
      501 app text "á"
      550 up 0x41
      2100 down 0x49
      2101 app text "i"
      2600 down 0x49
      2601 app text "i"
      2620 up 0x49
      3000 down 0xDE
      3001 compose start
      3050 up 0xDE
      3200 down 0x45
      3201 compose commit "é"
      3201 app text "é"
      3250 up 0x45
      """,
    0,
    """
      r.keys (windows, from 2000 ms): no divergence found
        line 14: I, held for 1 repeat
        line 20: composed "é" with Quote, E
      Keys: 3 fresh presses, 1 repeat, 1 composition.
      Shortcuts: none.
      Characters: 2 correct.

      """,
    flags: "--from 2000 --gestures",
  )
}

test "a key held from the setup isn't listed, and only its repeats count" with scenarios {
  expect_report(
    """
      system windows
      0 layout us
      0 capslock off
      100 down 0x48
      101 app text "h"
      600 down 0x48
      601 app text "h"
      """,
    0,
    """
      r.keys (windows, from 101 ms): no divergence found
      Keys: 1 repeat.
      Shortcuts: none.
      Characters: 2 correct.

      """,
    flags: "--from 101 --gestures",
  )
}

test "a composition from the setup isn't listed, but its later keys count" with scenarios {
  expect_report(
    """
      system windows
      300 down 0xDE
      301 compose start
      350 up 0xDE
      500 down 0x41
      501 compose commit "á"
      501 app text "á"
      """,
    0,
    """
      r.keys (windows, from 500 ms): no divergence found
      Keys: 1 fresh press.
      Shortcuts: none.

      """,
    flags: "--from 500 --gestures",
  )
}

test "a shortcut counts by when it was fired" with scenarios {
  expect_report(
    """
      system windows
      0 down 0xA2
      100 down 0x53
      101 app shortcut Ctrl+S
      """,
    0,
    """
      r.keys (windows, from 101 ms): no divergence found
      Keys: none.
      Shortcuts: 1 correct.

      """,
    flags: "--from 101",
  )
}
