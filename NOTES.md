# Notes

## Open questions about the spec
None.

## Rules that must always hold
1. A key that I'm only holding down is never counted as pressed again.
2. Once the window loses the focus, nothing is assumed about a key until an event speaks of it.
3. A key that I used to compose a character is never also counted as a correct shortcut.
4. The app is never blamed for a stuck key that I was holding, or might have been.
5. If the app fires a shortcut with a modifier that I had let go of, I'm told.
6. The same gestures read the same, whichever system recorded them. But for rule 12, a Ctrl and an
   Alt that I come back with are unknown where they could be AltGr.
7. Each finding shows the events responsible in a few lines, however long the recording is.
8. "The first key that it affects" never comes after a fresh press of an ordinary key whose shortcut
   or wrong text the same finding counts.
9. Every wrong shortcut comes with a finding that counts as a divergence.
10. Logging `app holds` halfway through AltGr, with only Ctrl, Alt or AltGr out of step, neither adds
    a divergence nor hides one.
11. If a key ends a composition and the app then types the composed text twice, I'm told, whichever
    key it was, and even if an empty composition was canceled in between.
12. If I press AltGr, a shortcut that takes it for Ctrl+Alt never counts as correct, whichever name
    `held=` gives it.
13. If I come back to an unfinished composition and one key ends it, that key never also counts as a
    correct shortcut.
14. Text that my layout gives for the keys that I really held never counts as wrong, even if Caps Lock
    changed while I was away.
15. Every wrong character comes with a finding that counts as a divergence.
16. A key that I used to compose a character never counts as a correct or a wrong character.
17. Leaving out the setup never hides or changes a finding that begins in the test.
18. `--from 0` changes nothing but each report's first line.
19. If one key ends a composition and starts the next, typing each one's committed text once, in order,
    before another key, is never called doubled.
20. A modifier that sticks once is one finding, however much I type while the app says that it holds it.

With `--from`, rules 5, 9, 11 and 15 are about what the app fires and types in the test.

## Other rules that a user would notice
The owner has settled these, along with the formats and the limits in README.md:
- A repeat may type a character or fire a shortcut. Such a shortcut is counted apart from the correct
  ones.
- When a recording begins, nothing is down and the window has the focus. One that begins with `focus`
  starts with every key unknown instead.
- A key "may be a repeat" if a composition ended on a stand-in, no ordinary key has moved since, and
  it comes within the gap. Any ordinary key's release is taken for the stand-in's, and a stand-in is
  never taken for a key that went down as itself. A held key can be counted again if either is wrong.
- After a held stand-in, a key in `app holds` stays undecided until its own release, since each repeat
  counts as a press there. A stand-in is never taken for a modifier.
- A stand-in's press never fires another key's shortcut. Ctrl+S on a Process press is a "shortcut
  without a press", even if the key was S.
- "aa" in one `app text` isn't doubled, since it can't be told from a pair of quotes.
- Typed and composed characters are compared in NFC.
- A key that comes after the next composition has started is listed with that one.
- A held key isn't one keystroke when I come back to an unfinished composition. If it repeats before
  the composition's next event, it's past the one-keystroke limit, and its first shortcut can count as
  correct. So can a shortcut of a modifier alone that ends the composition.
- Rule 6 gives way to rule 12. On Windows, coming back with the real Ctrl and Alt down is recorded just
  as AltGr may be, so they're unknown there and down on other systems.
- If I let go of Alt, and the app shows Ctrl+Alt while AltGr is unknown, `app holds` doesn't make Alt
  stuck. A shortcut is wrong either way, and is put down to a stuck Alt, though the app may have taken
  AltGr for it.
- A `capslock` line that's written while the window is out of focus doesn't hold once the focus returns.
- A composing key's repeat after the composition has ended is a keystroke of its own, so it's checked.
- With `--from`, a divergence from the setup is reported, whole, if it spoils a shortcut or text in the
  test. `app holds` alone doesn't spoil one. It's reported just where:
  - the app fires a shortcut with its stuck modifier (rule 5);
  - it counts a wrong shortcut or character that no divergence begun in the test accounts for (9, 15); or
  - the app types its composed text for a second or later time (11).

These were decided here:
- A `focus` with no `blur` before it means that a loss went unrecorded, so every key becomes unknown.
- A key event while the window is out of focus is evidence about the key, but isn't a gesture.
- Where repeats aren't marked, a press of an unknown key "may be a repeat" until the key has been
  silent, with the window in focus, for longer than the profile's gap. After that it's fresh.
- Where repeats are paired, a stand-in's press just after any ordinary key's release may be a repeat.
- Later evidence doesn't settle what was unknown earlier.
- A shortcut is judged by the modifiers at its key's press, even if the app fires it on the release.
- A shortcut of modifiers alone, such as Ctrl+Shift, may be fired by a press of any of them.
- A shortcut is "unverified" if any modifier was unknown, or its press may have been a repeat.
- One stuck modifier is one finding, however many shortcuts it spoils. So is one that the app's lines
  show it missing, however often it repeats. But a tap of a stuck key's twin starts a new finding,
  with the same explanation.
- A finding counts each key pressed while it lasted, including the one whose shortcut revealed it.
  Repeats and modifiers don't count. Presses that may be repeats make it a range, as in "1 to 4 keys".
- A missed or undecided modifier is reported only if a key was pressed meanwhile, or the app's own
  line shows it. An ordinary key is never missed, and is stuck only if `app holds` names it.
- Typed text doesn't end a missed or undecided modifier's finding that `app holds` has shown, any more
  than a stuck one's. That line counts even if it comes between a key and its text.
- A missed modifier's finding ends once its state is unknown. A stuck one's goes on.
- An inferred finding is dropped if the app's lines contradict it, unless a key was pressed and the
  focus was lost again before they did. Any typed text contradicts a modifier that isn't a typing
  one, even if it was composed or a modifier went down before it came. But it clears nothing if its key
  fired a shortcut, if the focus returned in between, or if no ordinary key has been pressed since the
  finding began. Only a text's readings in the layout can contradict a typing modifier.
- Composed text never makes a modifier missed. If it clears one that's unknown, and that turns out to be
  down, the app is still taken to hold it.
- A phantom modifier is a finding only if it's left behind, or the app fires a shortcut with it.
- A halfway `focus` that lists the phantom's modifier as held doesn't show that it's really down.
- A line that says Ctrl+Alt for AltGr never starts a belief in Alt, but it bears out an Alt or a Ctrl
  that was stuck already. A real key that was stuck keeps its own explanation.
- While AltGr is unknown, an app's Ctrl+Alt may mean either. In `app holds` it starts no finding
  about a key that's up, and its Alt isn't left stuck if the app is then sent AltGr's release.
- An update or a commit needs no start.
- Text that follows a key within `compose_tail_ms` of a commit belongs to that composition, even if
  the next has started, unless it's a copy of the next one's. In one that commits nothing, each key's
  text is judged as it is outside.
- Any two compositions with no ordinary keystroke between them are taken to be joined by one key.
- If the second commits nothing, its text is doubled if it's longer than its last update, and repeats
  an `app text` line or one of that update's characters.
- Text that's canceled, and is then what the next composition commits, may only be typed once (rule 11).
- `--gestures` lists a held key once, with its repeats, even inside a composition. It's listed again
  as "still held" after a loss of focus, a change of modifiers, or a composition's start or end.
- A checked text answers the latest keystroke of an ordinary key, as a doubled one does, even if a
  modifier was pressed or the focus moved in between. After a commit, it answers the commit.
- A keystroke "fired a shortcut", and so isn't checked, even if the shortcut was another key's.
- A wrong text is counted by each finding that it shows, even an undecided one about another modifier.
- If Ctrl and Alt are typing modifiers, a text that takes AltGr for them is one finding, as a shortcut is.
- A key code or name that the profile lacks makes the recording unreadable. The other recordings are
  still reported, and the exit code is 2.
- With `--from`, a shortcut or a text is counted by the time of the app's line, even if its key went
  down in the setup. A key that's held from the setup, or goes into a composition that began there,
  isn't listed by `--gestures`, but its keystrokes in the test are counted.
