capitals.keys (macos): 1 divergence

line 7: stuck modifier: the app believed Shift was down, but it was up
  It was released while the window was out of focus, so the app wasn't told.
  Meanwhile 3 keys were pressed and 2 characters mistyped. It lasted to the end of the recording.
   5 | 1000 down 56 held=Shift (LeftShift)  <- the app sees Shift go down
   6 | 1200 blur                            <- the focus is lost
   7 | 4000 focus held=none                 <- the focus is back; Shift is up from here
   8 | 4000 capslock off
   9 | 5000 down 4 held=none (H)            <- the first key that it affects
  10 | 5001 app text "H"                    <- the app acts on it

Keys: 4 fresh presses.
Shortcuts: none.
Characters: 1 correct, 2 wrong.
