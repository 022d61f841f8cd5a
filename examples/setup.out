setup.keys (windows, from 5000 ms): no divergence found
Keys: 2 fresh presses.
Shortcuts: 1 correct.
