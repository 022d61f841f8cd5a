twice.keys (x11): 2 divergences

line 12: doubled character: the app typed "o" again for one stroke of O
   9 | 900 down 32 held=none (O)        <- the keystroke
  10 | 900 app text "o"                 <- typed
  11 | 902 down 32 held=none (O, echo)  <- the system sends it again
  12 | 902 app text "o"                 <- typed again

line 20: doubled character: the app typed "eé" for the composed "é"
  15 | 1501 compose start            <- composing starts
  16 | 1560 up 48 held=none (Quote)
  17 | 1700 down 26 held=none (E)
  18 | 1700 app text "e"             <- typed
  19 | 1701 compose commit "é"       <- the composed text
  20 | 1701 app text "é"             <- more than was composed

Keys: 4 fresh presses, 1 repeat, 1 composition.
Shortcuts: none.
