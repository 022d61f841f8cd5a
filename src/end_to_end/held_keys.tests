// The reports on keys that the app holds or misses wrongly, and on what clears it.
import server/scenarios
import /src/main { expect_report }

test "the key whose shortcut reveals a stuck modifier is the first that it affects" with scenarios {
  expect_report(
    """
      system x11
      0 down 37
      100 up 37
      500 down 39
      501 app shortcut Ctrl+S
      550 up 39
      900 down 25
      901 app shortcut Ctrl+W
      950 up 25
      """,
    1,
    """
      r.keys (x11): 1 divergence

      line 4: stuck modifier: the app believed Ctrl was down, but it was up
        The app was sent the release, but went on as if the key were down.
        Meanwhile 2 keys were pressed and 2 shortcuts fired. It lasted to the end of the recording.
        3 | 100 up 37 (LeftCtrl)     <- Ctrl is up from here
        4 | 500 down 39 (S)          <- the first key that it affects
        5 | 501 app shortcut Ctrl+S  <- the app acts on it

      Keys: 3 fresh presses.
      Shortcuts: 2 wrong.

      """,
  )
}

test "the release of the only Alt key shows that Alt is up" with scenarios {
  expect_report(
    """
      system windows
      0 down 0xA4
      100 blur
      3000 focus
      3050 up 0xA4
      5000 down 0x46
      5001 app shortcut Alt+F
      5050 up 0x46
      """,
    1,
    """
      r.keys (windows): 1 divergence

      line 6: stuck modifier: the app believed Alt was down, but it was up
        The app was sent the release, but went on as if the key were down.
        Meanwhile 1 key was pressed and 1 shortcut fired. It lasted to the end of the recording.
        5 | 3050 up 0xA4 (LeftAlt)   <- Alt is up from here
        6 | 5000 down 0x46 (F)       <- the first key that it affects
        7 | 5001 app shortcut Alt+F  <- the app acts on it

      Keys: 2 fresh presses.
      Shortcuts: 1 wrong.

      """,
    profiles: each("profiles", "cut-down"),
  )
}

test "the release of one Ctrl key leaves its twin unknown" with scenarios {
  expect_report(
    """
      system windows
      0 down 0xA2
      100 blur
      3000 focus
      3050 up 0xA2
      5000 down 0x46
      5001 app shortcut Ctrl+F
      5050 up 0x46
      """,
    0,
    """
      r.keys (windows): no divergence found, 1 undecided

      line 6: stuck modifier (undecided): the app believed Ctrl was down, while its state was unknown
        No event has shown whether it's down.
        Meanwhile 1 key was pressed and 1 shortcut fired. It lasted to the end of the recording.
        3 | 100 blur                  <- Ctrl is unknown from here
        4 | 3000 focus
        5 | 3050 up 0xA2 (LeftCtrl)
        6 | 5000 down 0x46 (F)        <- the first key that it affects
        7 | 5001 app shortcut Ctrl+F  <- the app acts on it

      Keys: 2 fresh presses.
      Shortcuts: 1 unverified.

      """,
    profiles: each("profiles", "cut-down"),
  )
}

test "a stuck modifier that the app goes on listing is one finding, whatever is typed"
    with scenarios {
  expect_report(
    """
      system windows
      0 down 0x5B
      100 blur
      900 focus held=none
      901 app holds Meta
      7000 down 0x48
      7001 app text "h"
      7001 app holds Meta
      7100 down 0x49
      7101 app text "i"
      7101 app holds Meta
      """,
    1,
    """
      r.keys (windows): 1 divergence

      line 4: stuck modifier: the app believed Meta was down, but it was up
        It was released while the window was out of focus, so the app wasn't told.
        Meanwhile 2 keys were pressed. It lasted to the end of the recording.
        2 | 0 down 0x5B (LeftMeta)  <- the app sees Meta go down
        3 | 100 blur                <- the focus is lost
        4 | 900 focus held=none     <- the focus is back; Meta is up from here
        5 | 901 app holds Meta      <- the app says so
        6 | 7000 down 0x48 (H)      <- the first key that it affects

      Keys: 3 fresh presses.
      Shortcuts: none.

      """,
  )
}

test "composed text clears a correct app after Alt+Tab" with scenarios {
  expect_report(
    """
      system windows
      0 down 0xA4
      100 blur
      900 focus held=none
      2000 down 0xE5
      2001 compose commit "你"
      2002 app text "你"
      """,
    0,
    """
      r.keys (windows): no divergence found
      Keys: 2 fresh presses, 1 composition.
      Shortcuts: none.

      """,
  )
}

test "a letter that arrives after Shift has gone down clears a correct app after Alt+Tab"
    with scenarios {
  expect_report(
    """
      system windows
      0 down 0xA4
      100 blur
      900 focus held=none
      2000 down 0x48
      2001 down 0xA0
      2002 app text "h"
      """,
    0,
    """
      r.keys (windows): no divergence found
      Keys: 3 fresh presses.
      Shortcuts: none.

      """,
  )
}
