# Notes

## Open questions about the spec
SPEC.md is a short brief, so these were decided here. The owner may want them otherwise.
- **What do recordings and profiles look like?** The spec gives no format, so README.md defines
  both. A recording also holds what the app did, since nothing else shows a doubled character or a
  fired shortcut.
- **May a repeat type a character or fire a shortcut?** Holding Ctrl+Z to undo many times is
  ordinary, so neither is a finding. Such a shortcut is counted apart from the correct ones.
- **What is down when a recording begins?** Nothing, and the window has the focus. A recording that
  begins with `focus` starts with every key unknown instead.

## Rules that must always hold
1. A key that I'm only holding down is never counted as pressed again.
2. Once the window loses the focus, nothing is assumed about a key until an event speaks of it.
3. A key that I used to compose a character is never also counted as a correct shortcut.
4. The app is never blamed for a stuck key that I was holding, or might have been.
5. If the app fires a shortcut with a modifier that I had let go of, I'm told.
6. The same gestures read the same, whichever system recorded them.
7. Each finding shows the events responsible in a few lines, however long the recording is.
