enter-sends.keys (macos): 1 divergence

line 13: shortcut while composing: the app fired Enter on a key that went into composing text
   4 | 2 compose start                <- composing starts
     | ... 5 events
  10 | 900 compose commit "か"        <- composing ends
  11 | 900 app text "か"
  12 | 901 down 36 held=none (Enter)  <- the composition consumes this key
  13 | 902 app shortcut Enter         <- the app fires a shortcut

Keys: 4 fresh presses, 1 composition.
Shortcuts: 1 correct, 1 wrong.
