// The reports on text that's checked against a layout.
import server/scenarios
import /src/main { expect_report }

test "a report counts characters just if its recording has a layout line" with scenarios {
  (layout, counts) = each(("", ""), ("200 layout us\n", "Characters: none.\n"))
  expect_report(
    "system windows\n100 down 0x31\n101 app text \"!\"\n150 up 0x31\n{layout}",
    0,
    "r.keys (windows): no divergence found\nKeys: 1 fresh press.\nShortcuts: none.\n{counts}",
  )
}

test "only the first text of a plain keystroke is checked" with scenarios {
  expect_report(
    """
      system windows
      0 capslock off
      50 down 0x48
      51 app text "H"
      80 up 0x48
      90 layout us
      100 down 0xDE
      101 compose start
      150 up 0xDE
      300 down 0x49
      301 compose commit "I"
      301 app text "I"
      350 up 0x49
      500 down 0xA2
      600 down 0x56
      601 app text "V"
      650 up 0x56
      700 up 0xA2
      900 down 0x51
      901 app shortcut Q
      902 app text "Q"
      950 up 0x51
      1100 down 0xDE
      1101 app text "''"
      1150 up 0xDE
      1300 down 0xA0
      1400 down 0x48
      1410 up 0xA0
      1420 app text "H"
      1450 up 0x48
      1600 down 0x49
      1601 app text "i"
      1602 app text "i"
      1650 up 0x49
      """,
    1,
    """
      r.keys (windows): 1 divergence

      line 33: doubled character: the app typed "i" again for one stroke of I
        31 | 1600 down 0x49 (I)  <- the keystroke
        32 | 1601 app text "i"   <- typed
        33 | 1602 app text "i"   <- typed again

      Keys: 10 fresh presses, 1 composition.
      Shortcuts: 1 correct.
      Characters: 2 correct, 1 unverified.

      """,
    profiles: "two-layouts",
  )
}

test "each repeat's text is checked" with scenarios {
  expect_report(
    """
      system windows
      0 layout us
      0 capslock off
      100 down 0xA0
      200 down 0x48
      201 app text "H"
      700 down 0x48
      701 app text "H"
      710 up 0xA0
      730 down 0x48
      731 app text "H"
      760 down 0x48
      761 app text "H"
      770 up 0x48
      """,
    1,
    """
      r.keys (windows): 1 divergence

      line 10: stuck modifier: the app believed Shift was down, but it was up
        The app was sent the release, but went on as if the key were down.
        Meanwhile 0 keys were pressed and 2 characters mistyped. It lasted to the end of the recording.
         9 | 710 up 0xA0 (LeftShift)    <- Shift is up from here
        10 | 730 down 0x48 (H, repeat)  <- they diverge here
        11 | 731 app text "H"           <- the app acts on it

      Keys: 2 fresh presses, 3 repeats.
      Shortcuts: none.
      Characters: 2 correct, 2 wrong.

      """,
    profiles: "two-layouts",
  )
}

test "a key that the layout lacks isn't checked" with scenarios {
  expect_report(
    """
      system windows
      0 layout de
      100 down 0x31
      101 app text "!"
      150 up 0x31
      """,
    0,
    """
      r.keys (windows): no divergence found
      Keys: 1 fresh press.
      Shortcuts: none.
      Characters: none.

      """,
    profiles: "two-layouts",
  )
}

test "capitals bear out a stuck Shift, and are counted" with scenarios {
  expect_report(
    """
      system windows
      0 layout us
      0 capslock off
      100 down 0xA0 held=Shift
      200 blur
      3000 focus held=none
      3000 capslock off
      5000 down 0x48
      5001 app text "H"
      5050 up 0x48
      5200 down 0x20
      5201 app text " "
      5250 up 0x20
      5400 down 0x49
      5401 app text "I"
      5450 up 0x49
      5600 down 0x09
      5601 app shortcut Shift+Tab
      5650 up 0x09
      """,
    1,
    """
      r.keys (windows): 1 divergence

      line 6: stuck modifier: the app believed Shift was down, but it was up
        It was released while the window was out of focus, so the app wasn't told.
        Meanwhile 4 keys were pressed, 1 shortcut fired and 2 characters mistyped. It lasted to the end of the recording.
        4 | 100 down 0xA0 held=Shift (LeftShift)  <- the app sees Shift go down
        5 | 200 blur                              <- the focus is lost
        6 | 3000 focus held=none                  <- the focus is back; Shift is up from here
        7 | 3000 capslock off
        8 | 5000 down 0x48 (H)                    <- the first key that it affects
        9 | 5001 app text "H"                     <- the app acts on it

      Keys: 5 fresh presses.
      Shortcuts: 1 wrong.
      Characters: 1 correct, 2 wrong.

      """,
    profiles: "two-layouts",
  )
}

test "small letters clear a correct app of a stuck Shift" with scenarios {
  expect_report(
    """
      system windows
      0 layout us
      0 capslock off
      100 down 0xA0 held=Shift
      200 blur
      3000 focus held=none
      3000 capslock off
      5000 down 0x48
      5001 app text "h"
      5050 up 0x48
      5200 down 0x20
      5201 app text " "
      5250 up 0x20
      5400 down 0x49
      5401 app text "i"
      5450 up 0x49
      5600 down 0x09
      5601 app shortcut Tab
      5650 up 0x09
      """,
    0,
    """
      r.keys (windows): no divergence found
      Keys: 5 fresh presses.
      Shortcuts: 1 correct.
      Characters: 3 correct.

      """,
    profiles: "two-layouts",
  )
}

test "a text that shows an unknown Shift is undecided" with scenarios {
  expect_report(
    """
      system windows
      0 layout us
      100 blur
      3000 focus
      3000 capslock off
      5000 down 0x48
      5001 app text "h"
      5050 up 0x48
      5200 down 0x20
      5201 app text " "
      5250 up 0x20
      5400 down 0x31
      5401 app text "!"
      5450 up 0x31
      """,
    0,
    """
      r.keys (windows): no divergence found, 1 undecided

      line 12: stuck modifier (undecided): the app believed Shift was down, while its state was unknown
        No event has shown whether it's down.
        Meanwhile 1 key was pressed. It lasted to the end of the recording.
         3 | 100 blur            <- Shift is unknown from here
           | ... 8 events
        12 | 5400 down 0x31 (1)  <- the first key that it affects
        13 | 5401 app text "!"   <- the app acts on it

      Keys: 3 fresh presses.
      Shortcuts: none.
      Characters: 1 correct, 2 unverified.

      """,
    profiles: "two-layouts",
  )
}

test "after a change of layout, a text shows that AltGr was missed" with scenarios {
  expect_report(
    """
      system windows
      0 layout us
      0 capslock on
      100 down 0xDE
      101 app text "'"
      150 up 0xDE
      200 layout de
      300 down 0xDE
      301 app text "A\\u0308"
      350 up 0xDE
      500 down 0xA2
      500 down 0xA5
      600 down 0x51
      601 app text "@"
      650 up 0x51
      700 up 0xA2
      700 up 0xA5
      900 down 0xA2
      900 down 0xA5
      1000 down 0x51
      1001 app text "Q"
      1050 up 0x51
      1100 up 0xA2
      1100 up 0xA5
      """,
    1,
    """
      r.keys (windows): 1 divergence

      line 20: missed modifier: the app believed AltGr was up, but it was down
        The app was sent the press, but went on as if the key were up.
        Meanwhile 1 key was pressed and 1 character mistyped.
        19 | 900 down 0xA5 (AltGr)             <- the app sees AltGr go down; AltGr is down from here
        20 | 1000 down 0x51 (Q)                <- the first key that it affects
        21 | 1001 app text "Q"                 <- the app acts on it
        22 | 1050 up 0x51 (Q)
        23 | 1100 up 0xA2 (LeftCtrl, phantom)
        24 | 1100 up 0xA5 (AltGr)              <- it ends here

      Keys: 6 fresh presses.
      Shortcuts: none.
      Characters: 3 correct, 1 wrong.

      """,
    profiles: "two-layouts",
  )
}

test "a capital shows nothing while Caps Lock is unknown" with scenarios {
  expect_report(
    """
      system windows
      0 layout us
      0 capslock off
      100 down 0xA0 held=Shift
      200 blur
      3000 focus held=none
      5000 down 0x48
      5001 app text "H"
      5050 up 0x48
      """,
    1,
    """
      r.keys (windows): 1 divergence

      line 6: stuck modifier (inferred): the app believed Shift was down, but it was up
        It was released while the window was out of focus, so the app wasn't told.
        Meanwhile 1 key was pressed. It lasted to the end of the recording.
        4 | 100 down 0xA0 held=Shift (LeftShift)  <- the app sees Shift go down
        5 | 200 blur                              <- the focus is lost
        6 | 3000 focus held=none                  <- the focus is back; Shift is up from here
        7 | 5000 down 0x48 (H)                    <- the first key that it affects

      Keys: 2 fresh presses.
      Shortcuts: none.
      Characters: 1 unverified.

      """,
    profiles: "two-layouts",
  )
}

test "a digit's key shows Shift while Caps Lock is unknown" with scenarios {
  expect_report(
    """
      system windows
      0 layout us
      0 capslock off
      100 down 0xA0 held=Shift
      200 blur
      3000 focus held=none
      5000 down 0x48
      5001 app text "H"
      5050 up 0x48
      5200 down 0x31
      5201 app text "!"
      5250 up 0x31
      """,
    1,
    """
      r.keys (windows): 1 divergence

      line 6: stuck modifier: the app believed Shift was down, but it was up
        It was released while the window was out of focus, so the app wasn't told.
        Meanwhile 2 keys were pressed and 1 character mistyped. It lasted to the end of the recording.
         4 | 100 down 0xA0 held=Shift (LeftShift)  <- the app sees Shift go down
         5 | 200 blur                              <- the focus is lost
         6 | 3000 focus held=none                  <- the focus is back; Shift is up from here
         7 | 5000 down 0x48 (H)                    <- the first key that it affects
         8 | 5001 app text "H"
         9 | 5050 up 0x48 (H)
        10 | 5200 down 0x31 (1)
        11 | 5201 app text "!"                     <- the app acts on it

      Keys: 3 fresh presses.
      Shortcuts: none.
      Characters: 1 unverified, 1 wrong.

      """,
    profiles: "two-layouts",
  )
}

test "with Caps Lock on, a small letter shows Shift, and a capital ends its finding"
    with scenarios {
  expect_report(
    """
      system windows
      0 layout us
      0 capslock off
      100 down 0x14
      150 up 0x14
      300 down 0x48
      301 app text "H"
      350 up 0x48
      400 capslock on
      500 down 0x48
      501 app text "H"
      550 up 0x48
      700 down 0x31
      701 app text "1"
      750 up 0x31
      900 down 0xA0
      1000 down 0x49
      1001 app text "i"
      1050 up 0x49
      1100 up 0xA0
      1300 down 0x49
      1301 app text "i"
      1350 up 0x49
      1500 down 0x48
      1501 app text "H"
      1550 up 0x48
      """,
    1,
    """
      r.keys (windows): 1 divergence

      line 21: stuck modifier: the app believed Shift was down, but it was up
        The app was sent the release, but went on as if the key were down.
        Meanwhile 2 keys were pressed and 1 character mistyped.
        20 | 1100 up 0xA0 (LeftShift)  <- Shift is up from here
        21 | 1300 down 0x49 (I)        <- the first key that it affects
        22 | 1301 app text "i"         <- the app acts on it
        23 | 1350 up 0x49 (I)
        24 | 1500 down 0x48 (H)
        25 | 1501 app text "H"         <- it ends here

      Keys: 8 fresh presses.
      Shortcuts: none.
      Characters: 4 correct, 1 unverified, 1 wrong.

      """,
    profiles: "two-layouts",
  )
}

test "a capslock line that's written out of focus doesn't hold once the focus returns"
    with scenarios {
  expect_report(
    """
      system windows
      0 layout us
      100 blur
      100 capslock off
      3000 focus held=none
      5000 down 0x48
      5001 app text "H"
      5050 up 0x48
      5100 capslock on
      5200 down 0x49
      5201 app text "I"
      5250 up 0x49
      """,
    0,
    """
      r.keys (windows): no divergence found
      Keys: 2 fresh presses.
      Shortcuts: none.
      Characters: 1 correct, 1 unverified.

      """,
    profiles: "two-layouts",
  )
}
