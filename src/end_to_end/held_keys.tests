// The reports on keys that the app holds or misses wrongly, and on what clears it.
import server/scenarios
import /src/main { expect_report }

test "the key whose shortcut reveals a stuck modifier is the first that it affects" with scenarios {
  expect_report(
    """
      system x11
      0 down 37
      100 up 37
      500 down 39
      501 app shortcut Ctrl+S
      550 up 39
      900 down 25
      901 app shortcut Ctrl+W
      950 up 25
      """,
    1,
    """
      r.keys (x11): 1 divergence

      line 4: stuck modifier: the app believed Ctrl was down, but it was up
        The app was sent the release, but went on as if the key were down.
        Meanwhile 2 keys were pressed and 2 shortcuts fired. It lasted to the end of the recording.
        3 | 100 up 37 (LeftCtrl)     <- Ctrl is up from here
        4 | 500 down 39 (S)          <- the first key that it affects
        5 | 501 app shortcut Ctrl+S  <- the app acts on it

      Keys: 3 fresh presses.
      Shortcuts: 2 wrong.

      """,
  )
}

test "a stuck and a missed modifier that begin on one line are reported in that order"
    with scenarios {
  expect_report(
    """
      system macos
      0 down 55
      100 blur
      2000 focus held=Ctrl
      2500 down 1
      2501 app shortcut Meta+S
      2550 up 1
      3000 down 4
      3001 app text "h"
      3050 up 4
      3200 up 59 held=none
      """,
    1,
    """
      r.keys (macos): 2 divergences

      line 4: stuck modifier: the app believed Meta was down, but it was up
        It was released while the window was out of focus, so the app wasn't told.
        Meanwhile 2 keys were pressed and 1 shortcut fired.
        2 | 0 down 55 (LeftMeta)      <- the app sees Meta go down
        3 | 100 blur                  <- the focus is lost
        4 | 2000 focus held=Ctrl      <- the focus is back; Meta is up from here
        5 | 2500 down 1 (S)           <- the first key that it affects
        6 | 2501 app shortcut Meta+S  <- the app acts on it
        7 | 2550 up 1 (S)
        8 | 3000 down 4 (H)
        9 | 3001 app text "h"         <- it ends here

      line 4: missed modifier: the app believed Ctrl was up, but it was down
        Its press never reached the app.
        Meanwhile 2 keys were pressed and 1 shortcut fired.
         4 | 2000 focus held=Ctrl             <- Ctrl is down from here
         5 | 2500 down 1 (S)                  <- the first key that it affects
         6 | 2501 app shortcut Meta+S         <- the app acts on it
           | ... 4 events
        11 | 3200 up 59 held=none (LeftCtrl)  <- it ends here

      Keys: 3 fresh presses.
      Shortcuts: 1 wrong.

      """,
  )
}

test "one release for both Shift keys leaves Shift stuck" with scenarios {
  expect_report(
    """
      system windows
      0 down 0xA0
      100 down 0xA1
      300 up 0xA1
      900 down 0x0D
      901 app shortcut Shift+Enter
      950 up 0x0D
      """,
    1,
    """
      r.keys (windows): 1 divergence

      line 4: stuck modifier: the app believed Shift was down, but it was up
        Both of its keys were down, and the system sends only one release for them.
        Meanwhile 1 key was pressed and 1 shortcut fired. It lasted to the end of the recording.
        2 | 0 down 0xA0 (LeftShift)       <- the app sees Shift go down
        3 | 100 down 0xA1 (RightShift)
        4 | 300 up 0xA1 (RightShift)      <- Shift is up from here
        5 | 900 down 0x0D (Enter)         <- the first key that it affects
        6 | 901 app shortcut Shift+Enter  <- the app acts on it

      Keys: 3 fresh presses.
      Shortcuts: 1 wrong.

      """,
  )
}

test "a key that the app lists after its release is stuck, or undecided if that may be hidden"
    with scenarios {
  expect_report(
    """
      system macos
      0 down 0
      1 app text "a"
      80 up 0
      90 app holds A
      200 app holds none
      1000 down 55
      1100 down 6
      1101 app shortcut Meta+Z
      1300 up 55
      1301 app holds Z
      """,
    1,
    """
      r.keys (macos): 1 divergence, 1 undecided

      line 5: stuck key: the app believed A was down, but it was up
        The app was sent the release, but went on as if the key were down.
        Meanwhile 0 keys were pressed.
        4 | 80 up 0 (A)         <- A is up from here
        5 | 90 app holds A      <- the app says so
        6 | 200 app holds none  <- it ends here

      line 11: stuck key (undecided): the app believed Z was down, while its state was unknown
        The system may hide a release while a modifier is held, and none has come.
        Meanwhile 0 keys were pressed. It lasted to the end of the recording.
         8 | 1100 down 6 (Z)           <- the app sees Z go down; Z is unknown from here
         9 | 1101 app shortcut Meta+Z
        10 | 1300 up 55 (LeftMeta)
        11 | 1301 app holds Z          <- the app says so

      Keys: 3 fresh presses.
      Shortcuts: 1 correct.

      """,
  )
}

test "the release of the only Alt key shows that Alt is up" with scenarios {
  expect_report(
    """
      system windows
      0 down 0xA4
      100 blur
      3000 focus
      3050 up 0xA4
      5000 down 0x46
      5001 app shortcut Alt+F
      5050 up 0x46
      """,
    1,
    """
      r.keys (windows): 1 divergence

      line 6: stuck modifier: the app believed Alt was down, but it was up
        The app was sent the release, but went on as if the key were down.
        Meanwhile 1 key was pressed and 1 shortcut fired. It lasted to the end of the recording.
        5 | 3050 up 0xA4 (LeftAlt)   <- Alt is up from here
        6 | 5000 down 0x46 (F)       <- the first key that it affects
        7 | 5001 app shortcut Alt+F  <- the app acts on it

      Keys: 2 fresh presses.
      Shortcuts: 1 wrong.

      """,
    profiles: each("profiles", "cut-down"),
  )
}

test "the release of one Ctrl key leaves its twin unknown" with scenarios {
  expect_report(
    """
      system windows
      0 down 0xA2
      100 blur
      3000 focus
      3050 up 0xA2
      5000 down 0x46
      5001 app shortcut Ctrl+F
      5050 up 0x46
      """,
    0,
    """
      r.keys (windows): no divergence found, 1 undecided

      line 6: stuck modifier (undecided): the app believed Ctrl was down, while its state was unknown
        No event has shown whether it's down.
        Meanwhile 1 key was pressed and 1 shortcut fired. It lasted to the end of the recording.
        3 | 100 blur                  <- Ctrl is unknown from here
        4 | 3000 focus
        5 | 3050 up 0xA2 (LeftCtrl)
        6 | 5000 down 0x46 (F)        <- the first key that it affects
        7 | 5001 app shortcut Ctrl+F  <- the app acts on it

      Keys: 2 fresh presses.
      Shortcuts: 1 unverified.

      """,
    profiles: each("profiles", "cut-down"),
  )
}

test "a stuck modifier that the app goes on listing is one finding, whatever is typed"
    with scenarios {
  expect_report(
    """
      system windows
      0 down 0x5B
      100 blur
      900 focus held=none
      901 app holds Meta
      7000 down 0x48
      7001 app text "h"
      7001 app holds Meta
      7100 down 0x49
      7101 app text "i"
      7101 app holds Meta
      """,
    1,
    """
      r.keys (windows): 1 divergence

      line 4: stuck modifier: the app believed Meta was down, but it was up
        It was released while the window was out of focus, so the app wasn't told.
        Meanwhile 2 keys were pressed. It lasted to the end of the recording.
        2 | 0 down 0x5B (LeftMeta)  <- the app sees Meta go down
        3 | 100 blur                <- the focus is lost
        4 | 900 focus held=none     <- the focus is back; Meta is up from here
        5 | 901 app holds Meta      <- the app says so
        6 | 7000 down 0x48 (H)      <- the first key that it affects

      Keys: 3 fresh presses.
      Shortcuts: none.

      """,
  )
}

test "composed text clears a correct app after Alt+Tab" with scenarios {
  expect_report(
    """
      system windows
      0 down 0xA4
      100 blur
      900 focus held=none
      2000 down 0xE5
      2001 compose commit "你"
      2002 app text "你"
      """,
    0,
    """
      r.keys (windows): no divergence found
      Keys: 2 fresh presses, 1 composition.
      Shortcuts: none.

      """,
  )
}

test "a letter that arrives after Shift has gone down clears a correct app after Alt+Tab"
    with scenarios {
  expect_report(
    """
      system windows
      0 down 0xA4
      100 blur
      900 focus held=none
      2000 down 0x48
      2001 down 0xA0
      2002 app text "h"
      """,
    0,
    """
      r.keys (windows): no divergence found
      Keys: 3 fresh presses.
      Shortcuts: none.

      """,
  )
}

test "composed text doesn't make a modifier missed that turns out to be down" with scenarios {
  expect_report(
    """
      system x11
      0 down 64
      100 blur
      2000 focus
      4000 down 26
      4001 compose commit "é"
      4002 app text "é"
      4050 up 26
      4500 down 39 held=Alt
      4501 app shortcut Alt+S
      4550 up 39 held=Alt
      4600 up 64 held=Alt
      """,
    0,
    """
      r.keys (x11): no divergence found
      Keys: 3 fresh presses, 1 composition.
      Shortcuts: 1 correct.

      """,
  )
}
