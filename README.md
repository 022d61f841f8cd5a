# The Key That Stayed Down

`stayed-down` reads testers' recordings of a desktop app's keyboard input. It rebuilds what the
tester did and what the app believed, and prints where they diverged, with the events responsible.

    stet build
    tmp/main --profiles profiles examples/alt-tab.keys

```text
examples/alt-tab.keys (windows): 1 divergence

line 8: stuck modifier: the app believed Alt was down, but it was up
  It was released while the window was out of focus, so the app wasn't told.
  Meanwhile 2 keys were pressed and 2 shortcuts fired.
   6 | 1000 down 0xA4 held=Alt (LeftAlt)  <- the app sees Alt go down
   7 | 1120 blur                          <- the focus is lost
   8 | 5200 focus held=none               <- the focus is back; Alt is up from here
   9 | 6400 down 0x46 held=none (F)       <- the first key that it affects
  10 | 6401 app shortcut Alt+F            <- the app acts on it
     | ... 4 events
  15 | 8000 down 0xA4 held=Alt (LeftAlt)  <- it ends here

Keys: 5 fresh presses.
Shortcuts: 2 wrong.
```

Name as many recordings as you like, and add `--gestures` to list what the tester did. The exit code
is 0 if nothing diverged, 1 if something did, 2 if a recording or a profile couldn't be read, and 3
if output was lost. examples/ has more recordings, each with its report.

## Leaving out the setup
Testers start the recorder and then get ready, which can leave findings that have nothing to do with
the test. With `--from MS`, each recording's events at MS or later are the *test*, and the earlier ones
are the *setup*. Only the test is reported. MS is a whole number, 0 or more.

    tmp/main --profiles profiles --from 5000 examples/setup.keys

```text
examples/setup.keys (windows, from 5000 ms): no divergence found
Keys: 2 fresh presses.
Shortcuts: 1 correct.
```

- A finding or a gesture is left out if the line that it's listed under is in the setup. The first line
  and the exit code go by the findings that are reported.
- The setup is still read, so its layout and the keys that it left down apply. What's reported reads as
  it does without the option, and an excerpt may quote the setup.
- Keys counts the test's keystrokes, and the compositions that begin in it. Shortcuts and Characters
  count what the app fired and typed in it.
- A recording is unreadable if it has events but none in the test, or a bad line even in the setup.

**A divergence from the setup is still reported if it spoils the test,** and makes the exit code 1.
That's so if the app fires a shortcut in the test with its stuck modifier, or types its composed text
again there. It's also so if it counts a wrong shortcut or character in the test that no divergence
begun in the test accounts for. `app holds` alone spoils nothing. The divergence's "Meanwhile" still
counts from the setup. So tap a modifier that the setup left stuck before you begin.

## What it finds
| Finding | Meaning |
|-|-|
| stuck modifier, stuck key | The app held a key that was up. |
| missed modifier | The app didn't hold a modifier that was down. |
| doubled character | The app typed the same text twice for one keystroke, or more than was composed. |
| shortcut while composing | It fired during a composition, or on a key that one consumed. |
| doubled shortcut | It fired twice for one keystroke. |
| shortcut without a press | Its key wasn't the last one pressed. |

The app is taken to hold a key from the press that it's sent until the release, unless its own lines
show otherwise. A finding is marked *inferred* if none of those lines bears on it, and *undecided*
if the key's real state was unknown. An undecided one doesn't count as a divergence. Once `app holds`
has shown a modifier's finding, typed text doesn't end it, with or without a layout.

Where the profile makes up a Ctrl for AltGr, and while AltGr is down, an app that shows Ctrl and Alt
without AltGr is giving AltGr another name. That's no finding in `app holds`. A shortcut fired that
way is wrong, and gives one finding: a stuck Ctrl, or a missed AltGr if Ctrl may really be down.

A line is *halfway* if it comes between a phantom's press or release and the one that it was made up
for. A halfway `app holds` says nothing about the phantom's modifier or the key that it goes with,
nor about Alt where those are Ctrl and AltGr. Other keys are judged as usual. So an app may log its
keys after every key event. A phantom isn't stuck just because a line of any kind comes halfway.
In the same way, an `app holds` between the release and the press of a paired repeat says nothing
about the key that's repeating, as long as no other key event comes between the two.

A recording can't always say whether a composition survived a loss of focus. Suppose that one is
unfinished when the focus returns, its next event is an update, a commit or a cancel, and at most one
keystroke of an ordinary key has come since the focus last returned. Then it's the same composition,
and it consumes that key, however late the event comes. A repeat counts as a keystroke.

That rule has a limit. After more keystrokes, a cancel still ends the old composition, but an update
or a commit begins a new one, as a start always does. The last key is then only consumed within
`compose_lead_ms`. So a shortcut on those keys can count as correct, and text that was also typed on
losing the focus isn't called doubled. The other way round, if the system dropped the composition,
record a `compose cancel` then or a `compose start` for the next, or the two may be taken for one.

One key may end a composition and start the next, as is usual in Korean. Until another key comes, the
app may then type each one's text once, before or after its commit or cancel. A composition's text is
what it commits, or else its last update that isn't empty. **A copy of one's text belongs to that one,
and any other text goes by its place,** to the latest commit or cancel above it. If the two texts are
the same, the first copy is the first one's. After a cancel, a text that's no copy still goes to the
commit before, if that hasn't been typed in full or the text only repeats its characters.

That rule has limits too.
- Text that the app changes, or that no update shows, is no copy. So the second's may be called doubled
  if it comes before that one ends, and the first's if it comes after the second's commit. So may
  changed text that begins with the other's.
- If the two texts are the same, an extra copy may be taken for the second's. The double is then
  reported there, or missed if the second's own text is never typed.
- A copy is only traced to the nearest composition on either side that has any text. So if three come
  with no key between, and the app types nothing until the last has ended, it may be blamed.

Three more limits can get a correct app blamed, and each has a way around it.
- An inferred finding counts as a divergence, even if no key was pressed. So one Alt+Tab can blame an
  app that forgets its keys on losing the focus. It clears itself by logging `app holds none` then.
- If one code stands for both of a modifier's keys, as 0x11 does on Windows, its release is taken for
  both, so a held twin can be called stuck. Record separate codes, or `held=`.
- A letter that's typed after a dead key that it doesn't join is called doubled. Record both
  characters in the commit, as in `compose commit "´x"`.

## Recordings
A recording is UTF-8 text that begins with `system NAME`. Each later line is a time in whole
milliseconds, which never goes back, and an event. Blank lines and lines that begin with # are
skipped.

| Event | Meaning |
|-|-|
| `down CODE`, `down CODE repeat`, `up CODE` | A raw key event, with the code spelled as in the profile. |
| `blur`, `focus` | The window loses or gains the focus. Key events in between didn't reach the app. |
| `layout NAME` | From here on, the tester has this one of the profile's [layouts](#layouts). |
| `capslock on`, `capslock off` | Caps Lock's state. |
| `compose start`, `compose update "´"` | A composition is under way. |
| `compose commit "é"`, `compose cancel` | It ends. |
| `app text "é"` | The app typed this. Text is a JSON string. |
| `app shortcut Ctrl+S` | The app fired this shortcut. |
| `app holds Ctrl+S`, `app holds none` | All the keys that the app believes are down. |

`down`, `up` and `focus` may end with all the modifiers that the system says are down, as in
`held=Ctrl+Shift` or `held=none`. Record that if you can, since it's the best evidence after a loss
of focus. The modifiers are Ctrl, Alt, AltGr, Shift and Meta (Command, or the Windows key).

Where the profile makes up a Ctrl for AltGr, a list with Alt is read by AltGr's state at the moment
that the list describes.
- If AltGr is down, or the list names it too, Alt is its other name. The list shows AltGr down and
  says nothing about Alt, and Ctrl in it proves nothing.
- Otherwise, if AltGr is unknown and the list has Ctrl too, it says nothing about Ctrl, Alt or AltGr.
  So if you come back with the real Ctrl and Alt down, their shortcuts are unverified.
- Any other list is read as usual, and so are Shift and Meta in every list.

Write the events in the order that the app handled them, since its text and shortcuts are taken to
answer the latest input above them. Leave out what it did for the mouse.

## Profiles
`system NAME` selects NAME.json in the profiles folder. Only `repeats` and `keys` are required.

| Field | The system's habit |
|-|-|
| `keys` | The key for each raw code, as in `"0x53": "S"`. A modifier's name may begin with Left or Right. |
| `repeats` | `"flagged"`: repeats are marked. `{"unflagged": MS}`: they're plain presses, at most MS apart. `{"paired": MS}`: each is a release, and a press within MS. |
| `held_is_from` | Whether `held=` is from `"before"` its event's key moved, or `"after"`, the default. |
| `echo_within_ms` | A second press this soon, with no release between, is a copy. |
| `phantom` | It makes up a press and a release of `key`, `within_ms` ahead of those of `before`. |
| `one_release_for` | With both of these modifiers' keys down, it reports only the last release. |
| `releases_hidden_by` | While these modifiers are down, it may not report an ordinary key's release. |
| `typing_modifiers` | These choose a character. Any other makes a shortcut. |
| `compose_lead_ms` | The key that starts a composition may come this long before the start. |
| `compose_tail_ms` | The key that ends one may come this long after the end. |
| `compose_forwards` | These keys end a composition and then type their own character too. |
| `stand_ins` | It reports other keys' presses as these, and their releases under their own codes. |
| `layouts` | What each key types, on each named [layout](#layouts). |

A profile is refused as unreadable if `phantom`, `compose_forwards` or `stand_ins` names a key that
isn't in its `keys`. The side has to match too, so "Ctrl" doesn't name "LeftCtrl".

A modifier's Left and Right keys are judged together, so it's up only once both are known to be. If
`keys` has just one of them, that key's release shows that the modifier is up. A code with no side,
such as 0x12, doesn't count as a second key. **List both wherever the keyboard has both,** or the app
can be blamed for a key that was held.

profiles/ has samples for Windows, macOS and X11. They weren't measured on real machines, so check
their times and keys against yours. They name keys by the US layout, and on Windows and X11 they
take the right Alt key for AltGr.

A recording can't say which keys an input method passes on. In all three samples, Space, Period,
Comma, Slash, Semicolon, Minus, Equal, Backslash, LeftBracket and RightBracket may end a composition
and type one character of their own. After any other key but a stand-in, that's a doubled character.
For an input method that passes on other keys, or swallows some of these, change the list in
`compose_forwards`.

A key's own character has to differ from those that were composed, and from the others that the app
typed for the composition. So if the app makes "’" of an apostrophe, a space may follow it, but a
second "’" is doubled. That rule has a limit. A key that rightly types the same character is called
doubled too. And any character that differs can pass for the key's, so "ABB" for "ab" is missed.

Windows reports each press that an input method takes as Process, so its sample has
`"stand_ins": ["Process"]`. A recording can't say which key that was, so a stand-in's state is
unknown after each of its presses. Its next unmarked press "may be a repeat" within the profile's
gap, and is fresh after a longer silence. Quick typing therefore shows few fresh presses. If a
composition ends on a stand-in and no key is released, the next ordinary key may be a repeat in the
same way.

An app may know which key a stand-in really was. So if `app holds` names an ordinary key after a
stand-in's press, that's undecided, until the key has been released or every such press has had a
release.

A stand-in that ends a composition may type one character of its own, if that's a space or ASCII
punctuation (U+0020 to U+007E, except letters and digits) and differs from the others in that way.
Anything else is a doubled character, such as a letter, a line break or a second full stop. The rule
goes by the character alone. So one stray punctuation mark is missed even if the key was really
Enter, and a digit or a "。" that was rightly passed on is called doubled. A stand-in that you list
in `compose_forwards` may type any one character.

## Layouts
A stuck Shift mostly shows as "HELLO" for "hello". To have the text checked, give the profile a
layout, and select it with a `layout` line. An unknown name makes the recording unreadable.

    "layouts": {"us": {
      "H": {"none": "h", "Shift": "H", "CapsLock": "H", "CapsLock+Shift": "h"},
      "1": {"none": "1", "Shift": "!"}}}

An entry is named `none`, or by typing modifiers and CapsLock, in any order. A key ignores a modifier
that none of its entries names. It has to list every combination of the others, with "" for typing
nothing. With Caps Lock on, an entry still serves unless another adds CapsLock to it. A profile is
refused if a layout has a key that isn't an ordinary one in `keys`, any other name for an entry, or a
combination that's missing or given twice. Each sample has a `us` layout, with Alt's characters on
macOS. They leave out Enter and Tab, and like the rest of the samples, they weren't measured.

Caps Lock is unknown at the start, and after a loss of focus or any event of the key named CapsLock,
until the next `capslock` line. A capital says nothing about Shift meanwhile, so record that line
each time. One that's written out of focus no longer holds once the focus returns, so write it after
`focus`.

What's checked is the first nonempty text that answers a keystroke, repeats included. It goes by the
layout, the modifiers and Caps Lock at that press, and is compared in NFC. A keystroke is skipped if
its key isn't in the layout or is a stand-in, if a composition consumed it, if it fired a shortcut, or
if a modifier other than a typing one was down.

A text's *readings* are the key's entries that give it, and that Caps Lock's state allows. Of each
modifier that the key doesn't ignore, it shows that the app held it if every reading has it, and that
the app didn't if none has. It then starts, bears out, ends or drops that modifier's finding, as a
shortcut would, but it never ends one that `app holds` has shown. With no reading, it says nothing
about typing modifiers.

| A text is | If |
|-|-|
| wrong | It shows a modifier held that was up, or not held that was down. |
| correct | The layout gives it, whatever the unknown modifiers and Caps Lock were. |
| unverified | It's neither, as autocorrected text is. That alone is no divergence. |

A finding counts the wrong texts that show it, and a recording with a `layout` line has its texts
counted at the end of its report. This is the one for examples/capitals.keys.

```text
examples/capitals.keys (macos): 1 divergence

line 7: stuck modifier: the app believed Shift was down, but it was up
  It was released while the window was out of focus, so the app wasn't told.
  Meanwhile 3 keys were pressed and 2 characters mistyped. It lasted to the end of the recording.
   5 | 1000 down 56 held=Shift (LeftShift)  <- the app sees Shift go down
   6 | 1200 blur                            <- the focus is lost
   7 | 4000 focus held=none                 <- the focus is back; Shift is up from here
   8 | 4000 capslock off
   9 | 5000 down 4 held=none (H)            <- the first key that it affects
  10 | 5001 app text "H"                    <- the app acts on it

Keys: 4 fresh presses.
Shortcuts: none.
Characters: 1 correct, 2 wrong.
```

**An app that capitalizes by itself looks as if Shift were stuck,** as it may at the start of a
sentence. Turn that off while you record.

## What's proved, and what's tested
The proofs cover every profile and every list of events for which the analysis finishes. They begin
once the files have been read, and end before the report is worded and the exit code is chosen.
src/history.stet defines their terms. A *keystroke* is a press in focus that the system neither made up
(a phantom) nor copied (an echo). An *ordinary* key is one that isn't a modifier, and a modifier's
*twin* is its key on the other side.

Three gaps apply to several of the rules below.
- **They go by what the recording shows.** A release that's recorded out of focus still counts when the
  focus returns, even if the key was pressed again unrecorded.
- **Which modifiers were down at a press is only partly proved.** It's only tested that a `held=` list
  sets the right ones, that those taken to be down really were, and that a released modifier with two
  keys is known to be up.
- **Which key or composition a text answers is only tested.** A text that's taken to answer none is
  never called doubled or wrong.

### Presses and repeats
- A keystroke isn't fresh if it's marked as a repeat. On a system that doesn't mark them, nor is it if
  - its key was pressed, and nothing since has shown a release or could have hidden one;
  - its key may be down, and the key moved or the focus returned within the profile's gap;
  - it's the second half of a paired repeat, even as a stand-in; or
  - it may be the key that just ended a composition as a stand-in, now repeating under its own code.
- A keystroke of an ordinary key that was up is fresh, unless it's marked, is paired with a release,
  or is or follows a stand-in. That other real presses are fresh is only tested.
- A loss of focus makes every key unknown. A key stays unknown until an event of that key or its
  twin, or for a modifier, a `held=` list. No key is taken for released without such an event.
- Releasing a modifier that has just one key leaves it up, unless `held=` says that it's still down.
- An ordinary key that the profile names as a stand-in is unknown after each of its presses.

### Compositions
- A composition *consumes* each keystroke that comes during it. It also consumes the ordinary one just
  before its start and the one just after its end, within the profile's times. Where a profile has
  echoes, which commits are copies and so end nothing is only tested.
- If the focus returns to an unfinished composition, the composition's next event counts as its start.
  If that isn't `compose start`, and just one ordinary keystroke has come since the focus returned, that
  keystroke is consumed, however long ago it was. That it's listed as the same composition is only tested.
- No other keystroke is consumed.
- A consumed keystroke never counts as a correct shortcut, or as a correct or wrong character. A shortcut
  on one, or during a composition, is always judged a "shortcut while composing".

### Shortcuts
- Every shortcut is judged, by the latest keystroke since the window gained the focus.
- A correct shortcut came from a fresh press of its key, with just its own modifiers down and none
  unknown. It's only tested that a right shortcut is counted as correct, and that one which fires twice,
  or without its key, is counted as wrong.
- A correct shortcut names every modifier that was pressed, or lost from view, with no sign since of its
  release or its twin's. Where a Ctrl is made up for AltGr, `held=Ctrl+Alt` is no sign of AltGr's release.
- Every shortcut that's counted as wrong comes with a divergence. If its modifiers were wrong, that's a
  stuck or missed modifier. It's only tested that the report names each one.

### Typed text
- A checked text is never wrong if the layout gives it for some state of the modifiers and Caps Lock
  that fits what was known at its press. One that isn't wrong is correct just if the layout gives it for
  every such state. It's only tested that the right keystrokes are checked, and that a text which shows
  a wrong modifier is called wrong.
- Caps Lock is only known from a `capslock` line, with no `blur`, `focus` or event of its key since.
- Every character that's counted as wrong comes with a divergence, which began at its press or earlier.
- If two `app text` lines give the same text for one keystroke, and it went into no committed text, a
  doubled character is found. Where one key joins two compositions, that leaves out a copy of either
  one's text, or a text that's taken for the first's. Finding doubles of those, and of committed text,
  is only tested.

### Findings
- If a key was pressed, or lost from view, the app isn't blamed for its being stuck until there's a sign
  of its release or its twin's. It's only tested that a held twin isn't called stuck, and likewise a key
  that's held behind a stand-in, is in the middle of a paired repeat, or is only shown down by `held=`.
- "The first key that it affects" never comes after a fresh press of an ordinary key whose shortcut
  or wrong text the same finding counts.
- A stuck or missed modifier's finding is never about an ordinary key.
- An excerpt has every event that its finding marks, and at most 32 in all. That rests on a limit of
  eight marks, which is checked as each finding is made. That the marked events are the ones responsible
  is only tested.

### With `--from`
- No finding that begins in the test is hidden, and no finding is changed.
- `--from 0` leaves out no finding. That it changes just a report's first line is only tested.
- Each wrong shortcut and character in the test still comes with a divergence. A stuck modifier's
  divergence stays if it counts a shortcut in the test.
- A finding from the setup only stays if it blames a line in the test. It's only tested that such a line
  is really wrong, and that the finding stays if composed text is typed again in the test.

### Profiles that are accepted
`phantom`, `compose_forwards`, `stand_ins` and the layouts list only keys that are in `keys`.

### What's only tested
The rest is only tested: all else about reading the files, the rest of the app's belief, the exit code,
and the report, with its counts, explanations and list of gestures. REVIEWS.md has the faults that
reviews have found there. Besides examples, there are three kinds of test.
- A model of a tester knows what really happened, on all three systems and through an input method.
  Its app is careful or naive, and may log its keys after every event. No key that's held is called
  stuck, and a letter that's typed again is the one doubled character. A careful app that logs its
  keys is never blamed for its belief. One that doesn't may get an inferred finding, but only from a
  press or a release that it wasn't sent. A finding's count of keys, the cause of a stuck modifier
  and the repeats in the list of gestures agree with what happened. With a layout, and Caps Lock
  tapped at any time, only a mistyped letter is wrong, and it's never correct.
- A second model has an app that calls AltGr Ctrl+Alt, and may log its keys after every event. Its
  recorder lists AltGr by either name or both. No misfire is correct, and no modifier is misread.
- Drawn recordings, with drawn profiles, test that every wrong shortcut has a divergence, and that
  each finding counts its keys, marks the first, and doesn't deny a press that it shows. Others
  test that a halfway `app holds` changes no finding about Ctrl, Alt or AltGr, that composed text
  that's typed twice is reported, even if the app changes it, and that text is judged the same in any
  pieces. Where one key joins two compositions, each text may be typed once and not twice, and empty
  ones that are canceled neither hide a double nor make one. Composed or late text clears an inferred
  modifier, and no text ends a finding that `app holds` has shown. With drawn layouts, each text's
  verdict and what it shows agree with a slow model that tries every state of the keys. Others begin
  the test at each shortcut and text in turn, and check which findings stay.

A recording is held in memory. A million events with 125,000 findings take about 2 seconds and
600 MB. With a layout and 333,000 findings, they take about 4 seconds and 950 MB.
