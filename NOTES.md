# Notes

## Open questions about the spec
None.

## Rules that must always hold
Where the program falls short of a rule, the rule stands, and names the limit in
[README.md](README.md#known-limits).

1. A key that I'm only holding down is never counted as pressed again.
   *Limits: "A clock that doesn't start near 0" and "A key held past a composition".*
2. Once the window loses the focus, nothing is assumed about a key until an event speaks of it.
3. A key that I used to compose a character never also counts as a correct shortcut, or as a correct
   or wrong character. That includes the one key that ends a composition that I've come back to.
   *Limits: "Keys that aren't consumed" and "Two keystrokes after coming back".*
4. The app is never blamed for a stuck key that I was holding, or might have been.
   *Limits: "A release seen out of focus", "Twins that can't be told apart" and "A misspelled name".*
5. If the app fires a shortcut with a modifier that I had let go of, I'm told.
   *Limits: "An unknown key" and "A second loss of focus".*
6. Every wrong shortcut and every wrong character comes with a finding that counts as a divergence.
7. If I press AltGr, a shortcut that takes it for Ctrl+Alt never counts as correct, whichever name
   `held=` gives it.
8. The same gestures read the same, whichever system recorded them. This gives way to rule 7: a Ctrl
   and an Alt that I come back with are unknown where they could be AltGr.
   *Limit: "Paired repeats".*
9. Each finding shows the events responsible in a few lines, however long the recording is. "The first
   key that it affects" never comes after a fresh press of an ordinary key whose shortcut or wrong text
   it counts.
   *Limits: "An old cause" and "A key that sticks behind a stand-in".*
10. A modifier that sticks once is one finding, however many shortcuts it spoils, and however much I
    type while the app says that it holds it.
11. Logging `app holds` halfway through AltGr, with only Ctrl, Alt or AltGr out of step, neither adds
    a divergence nor hides one.
12. If a key ends a composition and the app then types the composed text twice, I'm told, whichever
    key it was, and even if an empty composition was canceled in between.
    *Limit: "A system that repeats a commit or its key".*
13. If one key ends a composition and starts the next, typing each one's committed text once, in order,
    before another key, is never called doubled.
14. Text that my layout gives for the keys that I really held never counts as wrong, even if Caps Lock
    changed while I was away.
    *Limits: "A release seen out of focus" and "A misspelled name".*
15. Leaving out the setup never hides or changes a finding that begins in the test, and `--from 0`
    changes nothing but each report's first line.

With `--from`, rules 5, 6 and 12 are about what the app fires and types in the test.

## Other rules that a user would notice
### Recordings and keys
- A key code or name that the profile lacks makes the recording unreadable. The other recordings are
  still reported, and the exit code is 2.
- When a recording begins, nothing is down and the window has the focus. A `focus` with no `blur` before
  it, even as the first event, means that a loss went unrecorded, so every key becomes unknown.
- A key event while the window is out of focus is evidence about the key, but isn't a gesture.
- Later evidence doesn't settle what was unknown earlier.
- Where repeats aren't marked, a press of an unknown key "may be a repeat" until the key has been
  silent, with the window in focus, for longer than the profile's gap. After that it's fresh.
- `--gestures` lists a held key once, with its repeats, even inside a composition. It's listed again
  as "still held" after a loss of focus, a change of modifiers, or a composition's start or end.

### Stand-ins
- Any ordinary key's release is taken for the stand-in's. Where repeats are paired, a stand-in's press
  just after one may be a repeat.
- A stand-in is never taken for a modifier, or for a key that went down as itself.
- After a held stand-in, a key in `app holds` stays undecided until its own release, since each repeat
  counts as a press there.

### Shortcuts
- A shortcut is judged by the modifiers at its key's press, even if the app fires it on the release.
- A shortcut of modifiers alone, such as Ctrl+Shift, may be fired by a press of any of them.
- A shortcut is "unverified" if any modifier was unknown, or its press may have been a repeat.
- A repeat may type a character or fire a shortcut. Such a shortcut is counted apart from the correct
  ones.

### Findings about held keys
- A finding counts each key pressed while it lasted, including the one whose shortcut revealed it.
  Repeats and modifiers don't count. Presses that may be repeats make it a range, as in "1 to 4 keys".
- A modifier that the app's lines show it missing is one finding, however often it repeats.
  *Limit: "Paired repeats".*
- A tap of a stuck key's twin starts a new finding, with the same explanation.
- A missed or undecided modifier is reported only if a key was pressed meanwhile, or the app's own
  line shows it. An ordinary key is never missed, and is stuck only if `app holds` names it.
- A missed modifier's finding ends once its state is unknown. A stuck one's goes on.
- An inferred finding is dropped if the app's lines contradict it, unless a key was pressed and the
  focus was lost again before they did. *Limit: "A second loss of focus".*
- Any typed text contradicts a modifier that isn't a typing one, even if it was composed or a modifier
  went down before it came. But it clears nothing if its key fired a shortcut, if the focus returned in
  between, or if no ordinary key has been pressed since the finding began. Only a text's readings in
  the layout can contradict a typing modifier.
- An `app holds` between a key and its text keeps that text from ending the finding that it shows.
- Composed text never makes a modifier missed. If it clears one that's unknown, and that turns out to be
  down, the app is still taken to hold it.

### Phantoms and AltGr
- A phantom modifier is a finding only if it's left behind, or the app fires a shortcut with it.
- A halfway `focus` that lists the phantom's modifier as held doesn't show that it's really down.
- A line that says Ctrl+Alt for AltGr never starts a belief in Alt, but it bears out an Alt or a Ctrl
  that was stuck already. A real key that was stuck keeps its own explanation.
- While AltGr is unknown, an app's Ctrl+Alt may mean either. In `app holds` it starts no finding about
  a key that's up, and its Alt isn't left stuck if the app is then sent AltGr's release. If I had let go
  of Alt, such a shortcut is wrong either way, and is put down to a stuck Alt.
- If Ctrl and Alt are typing modifiers, a text that takes AltGr for them is one finding, as a shortcut is.

### Compositions
- An update or a commit needs no start.
- Typed and composed characters are compared in NFC.
- Any two compositions with no ordinary keystroke between them are taken to be joined by one key.
- A key that comes after the next composition has started is listed with that one.
- Text that follows a key within `compose_tail_ms` of a commit belongs to that composition, even if
  the next has started, unless it's a copy of the next one's. In one that commits nothing, each key's
  text is judged as it is outside.
- If the second of two joined compositions commits nothing, its text is doubled if it's longer than its
  last update, and repeats an `app text` line or one of that update's characters.
- Text that's canceled, and is then what the next composition commits, may only be typed once (rule 12).

### Checked text
- A checked text answers the latest keystroke of an ordinary key, as a doubled one does, even if a
  modifier was pressed or the focus moved in between. After a commit, it answers the commit.
- A keystroke "fired a shortcut", and so isn't checked, even if the shortcut was another key's.
- A composing key's repeat after the composition has ended is a keystroke of its own, so it's checked.
- A wrong text is counted by each finding that it shows, even an undecided one about another modifier.

### With `--from`
- A shortcut or a text is counted by the time of the app's line, even if its key went down in the setup.
- A key that's held from the setup, or goes into a composition that began there, isn't listed by
  `--gestures`, but its keystrokes in the test are counted.
