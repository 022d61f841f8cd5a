// The reports on AltGr, for which Windows makes up a Ctrl, and which may be called Ctrl+Alt.
import server/scenarios
import /src/main { expect_report }

test "an app may list AltGr as Ctrl+Alt" with scenarios {
  expect_report(
    """
      system windows
      0 down 0xA2
      0 down 0xA5
      50 app holds Ctrl+Alt
      100 down 0x51
      101 app text "@"
      150 up 0x51
      200 up 0xA2
      200 up 0xA5
      """,
    0,
    """
      r.keys (windows): no divergence found
      Keys: 2 fresh presses.
      Shortcuts: none.

      """,
  )
}

test "a shortcut that takes AltGr for Ctrl+Alt is one finding" with scenarios {
  expect_report(
    """
      system windows
      0 down 0xA2
      0 down 0xA5
      100 down 0x51
      101 app shortcut Ctrl+Alt+Q
      150 up 0x51
      200 up 0xA2
      200 up 0xA5
      900 down 0x25
      950 up 0x25
      """,
    1,
    """
      r.keys (windows): 1 divergence

      line 4: stuck modifier: the app believed Ctrl was down, but it was up
        The app took AltGr for Ctrl+Alt.
        Meanwhile 1 key was pressed and 1 shortcut fired.
        2 | 0 down 0xA2 (LeftCtrl, phantom)  <- the app sees Ctrl go down
        3 | 0 down 0xA5 (AltGr)
        4 | 100 down 0x51 (Q)                <- the first key that it affects
        5 | 101 app shortcut Ctrl+Alt+Q      <- the app acts on it
        6 | 150 up 0x51 (Q)
        7 | 200 up 0xA2 (LeftCtrl, phantom)  <- it ends here

      Keys: 3 fresh presses.
      Shortcuts: 1 wrong.

      """,
  )
}

test "an Alt that the app shows after AltGr's release is a finding from there" with scenarios {
  expect_report(
    """
      system windows
      0 down 0xA2
      0 down 0xA5
      100 down 0x51
      101 app shortcut Ctrl+Alt+Q
      150 up 0x51
      200 up 0xA2
      200 up 0xA5
      900 down 0x46
      901 app shortcut Alt+F
      950 up 0x46
      """,
    1,
    """
      r.keys (windows): 2 divergences

      line 4: stuck modifier: the app believed Ctrl was down, but it was up
        The app took AltGr for Ctrl+Alt.
        Meanwhile 1 key was pressed and 1 shortcut fired.
        2 | 0 down 0xA2 (LeftCtrl, phantom)  <- the app sees Ctrl go down
        3 | 0 down 0xA5 (AltGr)
        4 | 100 down 0x51 (Q)                <- the first key that it affects
        5 | 101 app shortcut Ctrl+Alt+Q      <- the app acts on it
        6 | 150 up 0x51 (Q)
        7 | 200 up 0xA2 (LeftCtrl, phantom)  <- it ends here

      line 9: stuck modifier: the app believed Alt was down, but it was up
        No event that the app was sent explains it.
        Meanwhile 1 key was pressed and 1 shortcut fired. It lasted to the end of the recording.
         9 | 900 down 0x46 (F)       <- the first key that it affects
        10 | 901 app shortcut Alt+F  <- the app acts on it

      Keys: 3 fresh presses.
      Shortcuts: 2 wrong.

      """,
  )
}

test "an app may log its keys after each of AltGr's events" with scenarios {
  expect_report(
    """
      system windows
      0 down 0xA2
      0 app holds Ctrl
      0 down 0xA5
      0 app holds Ctrl+Alt
      100 down 0x51
      100 app holds Ctrl+Alt+Q
      101 app text "@"
      150 up 0x51
      150 app holds Ctrl+Alt
      200 up 0xA2
      200 app holds Alt
      200 up 0xA5
      200 app holds none
      """,
    0,
    """
      r.keys (windows): no divergence found
      Keys: 2 fresh presses.
      Shortcuts: none.

      """,
  )
}

test "an app that calls AltGr by its own name may log its keys halfway" with scenarios {
  expect_report(
    """
      system windows
      0 down 0xA2
      0 app holds Ctrl
      0 down 0xA5
      0 app holds Ctrl+AltGr
      100 down 0x51
      101 app text "@"
      150 up 0x51
      200 up 0xA2
      200 app holds AltGr
      200 up 0xA5
      200 app holds none
      """,
    0,
    """
      r.keys (windows): no divergence found
      Keys: 2 fresh presses.
      Shortcuts: none.

      """,
  )
}

test "a shortcut that takes AltGr for Ctrl+Alt is one finding among halfway lines" with scenarios {
  expect_report(
    """
      system windows
      0 down 0xA2
      0 app holds Ctrl
      0 down 0xA5
      100 down 0x51
      101 app shortcut Ctrl+Alt+Q
      150 up 0x51
      200 up 0xA2
      200 app holds Alt
      200 up 0xA5
      900 down 0x25
      950 up 0x25
      """,
    1,
    """
      r.keys (windows): 1 divergence

      line 5: stuck modifier: the app believed Ctrl was down, but it was up
        The app took AltGr for Ctrl+Alt.
        Meanwhile 1 key was pressed and 1 shortcut fired.
        2 | 0 down 0xA2 (LeftCtrl, phantom)  <- the app sees Ctrl go down
        3 | 0 app holds Ctrl
        4 | 0 down 0xA5 (AltGr)
        5 | 100 down 0x51 (Q)                <- the first key that it affects
        6 | 101 app shortcut Ctrl+Alt+Q      <- the app acts on it
        7 | 150 up 0x51 (Q)
        8 | 200 up 0xA2 (LeftCtrl, phantom)  <- it ends here

      Keys: 3 fresh presses.
      Shortcuts: 1 wrong.

      """,
  )
}

test "an Alt that's still listed once AltGr is up is stuck from that line" with scenarios {
  expect_report(
    """
      system windows
      0 down 0xA2
      0 app holds Ctrl
      0 down 0xA5
      0 app holds Ctrl+Alt
      200 up 0xA2
      200 app holds Alt
      200 up 0xA5
      201 app holds Alt
      """,
    1,
    """
      r.keys (windows): 1 divergence

      line 9: stuck modifier: the app believed Alt was down, but it was up
        No event that the app was sent explains it.
        Meanwhile 0 keys were pressed. It lasted to the end of the recording.
        9 | 201 app holds Alt  <- the app says so

      Keys: 1 fresh press.
      Shortcuts: none.

      """,
  )
}

test "a recorder may list AltGr as Ctrl+Alt" with scenarios {
  expect_report(
    """
      system windows
      0 down 0xA2 held=Ctrl
      0 down 0xA5 held=Ctrl+Alt
      100 down 0x51 held=Ctrl+Alt
      101 app text "@"
      150 up 0x51 held=Ctrl+Alt
      200 up 0xA2 held=Alt
      200 up 0xA5 held=none
      2000 down 0xA2 held=Ctrl
      2000 down 0xA5 held=Ctrl+Alt+AltGr
      2100 down 0x51 held=Ctrl+Alt+AltGr
      2101 app text "@"
      2150 up 0x51 held=Ctrl+Alt+AltGr
      2200 up 0xA2 held=Alt+AltGr
      2200 up 0xA5 held=none
      """,
    0,
    """
      r.keys (windows): no divergence found
      Keys: 4 fresh presses.
      Shortcuts: none.

      """,
    profiles: each("profiles", "cut-down"),
  )
}

test "a shortcut that takes AltGr for Ctrl+Alt is wrong, though the recorder does the same"
    with scenarios {
  expect_report(
    """
      system windows
      0 down 0xA2 held=Ctrl
      0 down 0xA5 held=Ctrl+Alt
      100 down 0x51 held=Ctrl+Alt
      101 app shortcut Ctrl+Alt+Q
      150 up 0x51 held=Ctrl+Alt
      200 up 0xA2 held=Alt
      200 up 0xA5 held=none
      """,
    1,
    """
      r.keys (windows): 1 divergence

      line 4: stuck modifier: the app believed Ctrl was down, but it was up
        The app took AltGr for Ctrl+Alt.
        Meanwhile 1 key was pressed and 1 shortcut fired.
        2 | 0 down 0xA2 held=Ctrl (LeftCtrl, phantom)  <- the app sees Ctrl go down
        3 | 0 down 0xA5 held=Ctrl+Alt (AltGr)
        4 | 100 down 0x51 held=Ctrl+Alt (Q)            <- the first key that it affects
        5 | 101 app shortcut Ctrl+Alt+Q                <- the app acts on it
        6 | 150 up 0x51 held=Ctrl+Alt (Q)
        7 | 200 up 0xA2 held=Alt (LeftCtrl, phantom)   <- it ends here

      Keys: 2 fresh presses.
      Shortcuts: 1 wrong.

      """,
    profiles: each("profiles", "cut-down"),
  )
}

test "a list of Ctrl+Alt settles nothing while AltGr is unknown" with scenarios {
  expect_report(
    """
      system windows
      0 blur
      3000 focus held=Ctrl+Alt
      4500 down 0x51 held=Ctrl+Alt
      4501 app text "@"
      4550 up 0x51 held=Ctrl+Alt
      4600 up 0xA2 held=Alt
      4600 up 0xA5 held=none
      6000 down 0xA2 held=Ctrl
      6100 down 0xA4 held=Ctrl+Alt
      6200 down 0x46 held=Ctrl+Alt
      6201 app shortcut Ctrl+Alt+F
      """,
    0,
    """
      r.keys (windows): no divergence found
        line 4: Q (Ctrl, Alt, AltGr unknown)
        line 11: Ctrl+Alt+F
      Keys: 4 fresh presses.
      Shortcuts: 1 correct.

      """,
    flags: "-g",
    profiles: each("profiles", "cut-down"),
  )
}
