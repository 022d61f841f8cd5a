// The reports on shortcuts that are wrong whatever the modifiers were.
import server/scenarios { CommandResult, run_command, write_file }
import /src/main { expect_report, with_tool }

test "each kind of wrong shortcut is shown with its events" with scenarios {
  with_tool(() => {
    write_file(
      "wrong.keys",
      """
        system x11
        0 app shortcut Ctrl+S
        1 down 37
        2 app shortcut Ctrl+S
        9 down 39
        9 app shortcut Ctrl+S
        10 down 39
        10 app shortcut Ctrl+S
        90 compose start
        99 down 36
        99 app shortcut Ctrl+Enter
        """,
    )
    expect run_command("-p profiles wrong.keys") == CommandResult {
      exit_code: 1,
      stdout: """
        wrong.keys (x11): 4 divergences

        line 2: shortcut without a press: the app fired Ctrl+S, but no key had been pressed since the window gained the focus
          2 | 0 app shortcut Ctrl+S  <- the app fires a shortcut

        line 4: shortcut without a press: the app fired Ctrl+S, but the last key pressed was LeftCtrl
          3 | 1 down 37 (LeftCtrl)   <- the last press
          4 | 2 app shortcut Ctrl+S  <- the app fires a shortcut

        line 8: doubled shortcut: the app fired Ctrl+S again for the same keystroke
          5 | 9 down 39 (S)           <- the keystroke
          6 | 9 app shortcut Ctrl+S   <- fired
          7 | 10 down 39 (S, echo)
          8 | 10 app shortcut Ctrl+S  <- fired again

        line 11: shortcut while composing: the app fired Ctrl+Enter on a key that went into composing text
           9 | 90 compose start            <- composing starts
          10 | 99 down 36 (Enter)          <- the composition consumes this key
          11 | 99 app shortcut Ctrl+Enter  <- the app fires a shortcut

        Keys: 3 fresh presses, 1 composition.
        Shortcuts: 1 correct, 4 wrong.

        """,
    }
  })
}

test "a shortcut that's fired on an echo is doubled, and one for another key has no press"
    with scenarios {
  expect_report(
    """
      system x11
      0 down 37
      100 down 39
      101 app shortcut Ctrl+S
      102 down 39
      103 app shortcut Ctrl+S
      150 up 39
      400 app shortcut Ctrl+Z
      500 up 37
      """,
    1,
    """
      r.keys (x11): 2 divergences

      line 6: doubled shortcut: the app fired Ctrl+S again for the same keystroke
        3 | 100 down 39 (S)          <- the keystroke
        4 | 101 app shortcut Ctrl+S  <- fired
        5 | 102 down 39 (S, echo)
        6 | 103 app shortcut Ctrl+S  <- fired again

      line 8: shortcut without a press: the app fired Ctrl+Z, but the last key pressed was S
        3 | 100 down 39 (S)          <- the last press
          | ... 4 events
        8 | 400 app shortcut Ctrl+Z  <- the app fires a shortcut

      Keys: 2 fresh presses.
      Shortcuts: 1 correct, 2 wrong.

      """,
  )
}

test "the key that cancels a composition after the focus returns is no correct shortcut"
    with scenarios {
  expect_report(
    """
      system macos
      0 down 0
      1 compose start
      50 up 0
      900 blur
      3000 focus held=none
      4000 down 53
      4001 app shortcut Escape
      4025 compose cancel
      4080 up 53
      """,
    1,
    """
      r.keys (macos): 1 divergence
        line 3: canceled composing with A, Escape

      line 8: shortcut while composing: the app fired Escape on a key that went into composing text
        3 | 1 compose start           <- composing starts
        4 | 50 up 0 (A)
        5 | 900 blur
        6 | 3000 focus held=none
        7 | 4000 down 53 (Escape)     <- the composition consumes this key
        8 | 4001 app shortcut Escape  <- the app fires a shortcut
        9 | 4025 compose cancel       <- composing ends

      Keys: 2 fresh presses, 1 composition.
      Shortcuts: 1 wrong.

      """,
    flags: "-g",
    profiles: each("profiles", "cut-down"),
  )
}
