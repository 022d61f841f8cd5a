no-evidence.keys (windows): no divergence found, 1 undecided

line 5: stuck modifier (undecided): the app believed Ctrl was down, while its state was unknown
  No event has shown whether it's down.
  Meanwhile 1 key was pressed and 1 shortcut fired. It lasted to the end of the recording.
  3 | 0 down 0xA2 (LeftCtrl)    <- the app sees Ctrl go down
  4 | 300 blur                  <- the focus is lost; Ctrl is unknown from here
  5 | 4000 focus                <- the focus is back
  6 | 5500 down 0x53 (S)        <- the first key that it affects
  7 | 5501 app shortcut Ctrl+S  <- the app acts on it

Keys: 2 fresh presses.
Shortcuts: 1 unverified.
