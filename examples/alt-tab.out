alt-tab.keys (windows): 1 divergence

line 8: stuck modifier: the app believed Alt was down, but it was up
  It was released while the window was out of focus, so the app wasn't told.
  Meanwhile 2 keys were pressed and 2 shortcuts fired.
   6 | 1000 down 0xA4 held=Alt (LeftAlt)  <- the app sees Alt go down
   7 | 1120 blur                          <- the focus is lost
   8 | 5200 focus held=none               <- the focus is back; Alt is up from here
   9 | 6400 down 0x46 held=none (F)       <- the first key that it affects
  10 | 6401 app shortcut Alt+F            <- the app acts on it
     | ... 4 events
  15 | 8000 down 0xA4 held=Alt (LeftAlt)  <- it ends here

Keys: 5 fresh presses.
Shortcuts: 2 wrong.
