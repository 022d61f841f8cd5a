// The reports on the text that the app types for a composition.
import server/scenarios { CommandResult, run_command, write_file }
import /src/main { expect_report, with_tool }

test "a full stop may end a composition and type itself" with scenarios {
  expect_report(
    """
      system windows
      0 down 0x52
      1 compose start
      50 up 0x52
      100 down 0x4D
      150 up 0x4D
      300 down 0xBE
      301 compose commit "그"
      301 app text "그"
      302 app text "."
      350 up 0xBE
      """,
    0,
    """
      r.keys (windows): no divergence found
      Keys: 3 fresh presses, 1 composition.
      Shortcuts: none.

      """,
  )
}

test "a full stop that ends a composition may not be typed twice" with scenarios {
  expect_report(
    """
      system windows
      0 down 0x52
      1 compose start
      50 up 0x52
      100 down 0x4D
      150 up 0x4D
      300 down 0xBE
      301 compose commit "그"
      301 app text "그"
      302 app text "."
      303 app text "."
      350 up 0xBE
      """,
    1,
    """
      r.keys (windows): 1 divergence

      line 11: doubled character: the app typed "그.." for the composed "그"
         3 | 1 compose start          <- composing starts
           | ... 4 events
         8 | 301 compose commit "그"  <- the composed text
         9 | 301 app text "그"        <- typed
        10 | 302 app text "."
        11 | 303 app text "."         <- more than was composed

      Keys: 3 fresh presses, 1 composition.
      Shortcuts: none.

      """,
  )
}

test "a letter that ends a composition may not type itself" with scenarios {
  expect_report(
    """
      system x11
      0 down 48
      1 compose start
      50 up 48
      200 down 26
      201 compose commit "é"
      201 app text "é"
      202 app text "e"
      250 up 26
      """,
    1,
    """
      r.keys (x11): 1 divergence

      line 8: doubled character: the app typed "ée" for the composed "é"
        3 | 1 compose start         <- composing starts
        4 | 50 up 48 (Quote)
        5 | 200 down 26 (E)
        6 | 201 compose commit "é"  <- the composed text
        7 | 201 app text "é"        <- typed
        8 | 202 app text "e"        <- more than was composed

      Keys: 2 fresh presses, 1 composition.
      Shortcuts: none.

      """,
  )
}

test "a full stop that's reported as Process may end a composition and type itself" with scenarios {
  expect_report(
    """
      system windows
      0 down 0xE5
      1 compose start
      50 up 0x52
      100 down 0xE5
      150 up 0x4D
      300 down 0xE5
      301 compose commit "그"
      301 app text "그"
      302 app text "."
      350 up 0xBE
      """,
    0,
    """
      r.keys (windows): no divergence found
      Keys: 1 fresh press, 2 that may be repeats, 1 composition.
      Shortcuts: none.

      """,
  )
}

test "a full stop that's reported as Process may not be typed twice" with scenarios {
  expect_report(
    """
      system windows
      0 down 0xE5
      1 compose start
      50 up 0x52
      100 down 0xE5
      150 up 0x4D
      300 down 0xE5
      301 compose commit "그"
      301 app text "그"
      302 app text "."
      303 app text "."
      350 up 0xBE
      """,
    1,
    """
      r.keys (windows): 1 divergence

      line 11: doubled character: the app typed "그.." for the composed "그"
         3 | 1 compose start          <- composing starts
           | ... 4 events
         8 | 301 compose commit "그"  <- the composed text
         9 | 301 app text "그"        <- typed
        10 | 302 app text "."
        11 | 303 app text "."         <- more than was composed

      Keys: 1 fresh press, 2 that may be repeats, 1 composition.
      Shortcuts: none.

      """,
  )
}

test "a space that's reported as Process may type itself, though the next key overlaps it"
    with scenarios {
  expect_report(
    """
      system windows
      0 down 0xE5
      1 compose start
      50 up 0x52
      100 down 0xE5
      150 up 0x4D
      300 down 0xE5
      301 compose commit "그"
      301 app text "그"
      302 app text " "
      320 down 0xE5
      321 compose start
      350 up 0x20
      370 up 0x52
      """,
    0,
    """
      r.keys (windows): no divergence found
      Keys: 1 fresh press, 3 that may be repeats, 2 compositions.
      Shortcuts: none.

      """,
  )
}

test "an Enter that's reported as Process may not type a line break" with scenarios {
  expect_report(
    """
      system windows
      0 down 0xE5
      1 compose start
      50 up 0x52
      100 down 0xE5
      150 up 0x4D
      300 down 0xE5
      301 compose commit "그"
      301 app text "그"
      302 app text "\\n"
      350 up 0x0D
      """,
    1,
    """
      r.keys (windows): 1 divergence

      line 10: doubled character: the app typed "그\\n" for the composed "그"
         3 | 1 compose start          <- composing starts
           | ... 4 events
         8 | 301 compose commit "그"  <- the composed text
         9 | 301 app text "그"        <- typed
        10 | 302 app text "\\n"        <- more than was composed

      Keys: 1 fresh press, 2 that may be repeats, 1 composition.
      Shortcuts: none.

      """,
  )
}

test "composed text that the app changes may not be typed twice" with scenarios {
  expect_report(
    """
      system windows
      0 down 0xDE
      1 compose start
      50 up 0xDE
      200 down 0x20
      201 compose commit "'"
      202 app text "’"
      203 app text "’"
      250 up 0x20
      """,
    1,
    """
      r.keys (windows): 1 divergence

      line 8: doubled character: the app typed "’’" for the composed "'"
        3 | 1 compose start         <- composing starts
        4 | 50 up 0xDE (Quote)
        5 | 200 down 0x20 (Space)
        6 | 201 compose commit "'"  <- the composed text
        7 | 202 app text "’"        <- typed
        8 | 203 app text "’"        <- more than was composed

      Keys: 2 fresh presses, 1 composition.
      Shortcuts: none.

      """,
  )
}

test "Space may type itself after composed text that the app changes" with scenarios {
  expect_report(
    """
      system windows
      0 down 0xDE
      1 compose start
      50 up 0xDE
      200 down 0x20
      201 compose commit "'"
      202 app text "’"
      203 app text " "
      250 up 0x20
      """,
    0,
    """
      r.keys (windows): no divergence found
      Keys: 2 fresh presses, 1 composition.
      Shortcuts: none.

      """,
  )
}

test "the key that commits a composition after the focus returns doesn't hide a double"
    with scenarios {
  expect_report(
    """
      system macos
      0 down 0
      1 compose start
      50 up 0
      900 blur
      901 app text "あ"
      3000 focus held=none
      4000 down 36
      4001 compose commit "あ"
      4001 app text "あ"
      4080 up 36
      """,
    1,
    """
      r.keys (macos): 1 divergence
        line 3: composed "あ" with A, Enter

      line 10: doubled character: the app typed "ああ" for the composed "あ"
         3 | 1 compose start           <- composing starts
         4 | 50 up 0 (A)
         5 | 900 blur
         6 | 901 app text "あ"         <- typed
         7 | 3000 focus held=none
         8 | 4000 down 36 (Enter)
         9 | 4001 compose commit "あ"  <- the composed text
        10 | 4001 app text "あ"        <- more than was composed

      Keys: 2 fresh presses, 1 composition.
      Shortcuts: none.

      """,
    flags: "-g",
    profiles: each("profiles", "cut-down"),
  )
}

test "the app may type the next composition's text before its commit" with scenarios {
  expect_report(
    """
      system macos
      0 compose start
      2000 down 15
      2001 compose commit "한"
      2001 app text "한"
      2002 compose update "ㄱ"
      2050 up 15
      3000 blur
      3001 app text "ㄱ"
      3001 compose commit "ㄱ"
      """,
    0,
    """
      r.keys (macos): no divergence found
      Keys: 1 fresh press, 2 compositions.
      Shortcuts: none.

      """,
  )
}

test "the next composition's text, typed twice, is a double of that one" with scenarios {
  expect_report(
    """
      system macos
      0 compose start
      2000 down 15
      2001 compose commit "한"
      2001 app text "한"
      2002 compose update "ㄱ"
      2050 up 15
      3000 blur
      3001 app text "ㄱ"
      3001 compose commit "ㄱ"
      3002 app text "ㄱ"
      """,
    1,
    """
      r.keys (macos): 1 divergence

      line 11: doubled character: the app typed "ㄱㄱ" for the composed "ㄱ"
         6 | 2002 compose update "ㄱ"  <- composing starts
         7 | 2050 up 15 (R)
         8 | 3000 blur
         9 | 3001 app text "ㄱ"        <- typed
        10 | 3001 compose commit "ㄱ"  <- the composed text
        11 | 3002 app text "ㄱ"        <- more than was composed

      Keys: 1 fresh press, 2 compositions.
      Shortcuts: none.

      """,
  )
}

test "the next composition's text is found doubled though it was canceled" with scenarios {
  expect_report(
    """
      system macos
      0 compose start
      2000 down 15
      2001 compose commit "한"
      2001 app text "한"
      2002 compose update "ㄱ"
      2050 up 15
      3000 blur
      3001 compose cancel
      3002 app text "ㄱ"
      3003 app text "ㄱ"
      """,
    1,
    """
      r.keys (macos): 1 divergence

      line 11: doubled character: the app typed "ㄱㄱ" for the composed "ㄱ"
         6 | 2002 compose update "ㄱ"  <- composing starts
         7 | 2050 up 15 (R)
         8 | 3000 blur
         9 | 3001 compose cancel       <- composing ends
        10 | 3002 app text "ㄱ"        <- typed
        11 | 3003 app text "ㄱ"        <- more than was composed

      Keys: 1 fresh press, 2 compositions.
      Shortcuts: none.

      """,
  )
}

test "one line may type two joined compositions' texts, but a canceled one's only comes once"
    with scenarios {
  with_tool(() => {
    write_file(
      "both.keys",
      """
        system macos
        0 compose start
        2000 down 15
        2001 compose commit "한"
        2002 compose update "ㄱ"
        2050 up 15
        3000 blur
        3001 compose commit "ㄱ"
        3002 app text "한ㄱ"
        """,
    )
    write_file(
      "canceled.keys",
      """
        system macos
        0 compose start
        2000 down 15
        2001 compose commit "한"
        2001 app text "한"
        2002 compose update "ㄱ"
        2050 up 15
        3000 blur
        3001 compose cancel
        3002 app text "ㄱ"
        3003 app text "ㄱ"
        """,
    )
    expect run_command("-p profiles both.keys canceled.keys") == CommandResult {
      exit_code: 1,
      stdout: """
        both.keys (macos): no divergence found
        Keys: 1 fresh press, 2 compositions.
        Shortcuts: none.

        canceled.keys (macos): 1 divergence

        line 11: doubled character: the app typed "ㄱㄱ" for the composed "ㄱ"
           6 | 2002 compose update "ㄱ"  <- composing starts
           7 | 2050 up 15 (R)
           8 | 3000 blur
           9 | 3001 compose cancel       <- composing ends
          10 | 3002 app text "ㄱ"        <- typed
          11 | 3003 app text "ㄱ"        <- more than was composed

        Keys: 1 fresh press, 2 compositions.
        Shortcuts: none.

        """,
    }
  })
}

test "doubled text is found though an empty composition was canceled in between" with scenarios {
  expect_report(
    """
      system x11
      0 compose start
      2000 down 65
      2001 compose commit "你"
      2001 compose update ""
      2001 compose cancel
      2002 app text "你"
      2003 app text "你"
      """,
    1,
    """
      r.keys (x11): 1 divergence

      line 8: doubled character: the app typed "你你" for the composed "你"
        2 | 0 compose start           <- composing starts
        3 | 2000 down 65 (Space)
        4 | 2001 compose commit "你"  <- the composed text
        5 | 2001 compose update ""
        6 | 2001 compose cancel
        7 | 2002 app text "你"        <- typed
        8 | 2003 app text "你"        <- more than was composed

      Keys: 1 fresh press, 2 compositions.
      Shortcuts: none.

      """,
  )
}
