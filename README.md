# The Key That Stayed Down

Testers of a desktop app sometimes report that it acts as if a key were held down. `stayed-down`
finds out why. It reads a recording of their presses, releases and changes of focus, and works out
what they did and what the app believed. Then it prints where the two diverged, with the few events
responsible. It finds stuck modifiers, doubled characters, and shortcuts that fired while several
keys were composing one character.

## Running it
A recording is a text file with one event on each line, after its time in milliseconds. In this one,
examples/alt-tab.keys, the tester presses Alt, leaves the window and comes back without it.

```text
system windows
# "I switched to my mail and back, typed a word, and menus opened."
0 down 0x48 held=none
1 app text "h"
80 up 0x48 held=none
1000 down 0xA4 held=Alt
1120 blur
5200 focus held=none
6400 down 0x46 held=none
6401 app shortcut Alt+F
6480 up 0x46 held=none
6600 down 0x45 held=none
6601 app shortcut Alt+E
6670 up 0x45 held=none
8000 down 0xA4 held=Alt
8090 up 0xA4 held=none
```

Build the program, and give it the recording and a folder of *profiles*, which describe each system's
key codes and habits. The folder profiles/ has samples for Windows, macOS and X11.

    stet build
    tmp/main --profiles profiles examples/alt-tab.keys

```text
examples/alt-tab.keys (windows): 1 divergence

line 8: stuck modifier: the app believed Alt was down, but it was up
  It was released while the window was out of focus, so the app wasn't told.
  Meanwhile 2 keys were pressed and 2 shortcuts fired.
   6 | 1000 down 0xA4 held=Alt (LeftAlt)  <- the app sees Alt go down
   7 | 1120 blur                          <- the focus is lost
   8 | 5200 focus held=none               <- the focus is back; Alt is up from here
   9 | 6400 down 0x46 held=none (F)       <- the first key that it affects
  10 | 6401 app shortcut Alt+F            <- the app acts on it
     | ... 4 events
  15 | 8000 down 0xA4 held=Alt (LeftAlt)  <- it ends here

Keys: 5 fresh presses.
Shortcuts: 2 wrong.
```

Name as many recordings as you like, and add `--gestures` to list what the tester did. The exit code
is 0 if nothing diverged, 1 if something did, 2 if a recording or a profile couldn't be read, and 3
if output was lost. There are more recordings in examples/, each with its report. Read the
[known limits](#known-limits) before you blame an app or clear it.

## What's proved, and what's only tested
These rules are proved for every profile and every recording whose analysis finishes. They go by what
the recording shows.
- A press that's marked as an automatic repeat is never counted as fresh. Where repeats aren't marked,
  nor is another press of a key, until something has shown its release or could have hidden it.
- Once the window loses the focus, each key is unknown until an event gives evidence about it.
- A key that a composition consumed never counts as a correct shortcut.
- If a key was pressed, the app isn't blamed for its being stuck until there's a sign that it was
  released. For a modifier, that sign may come from its key on the other side.
- Every shortcut or character that's counted as wrong comes with a divergence.

Reading the files is only tested, and so are most of the app's belief, which key a text answers, the
finding of doubled composed text, the explanations, the wording of the report and the exit code.
[The last section](#the-proofs-and-tests-in-detail) says exactly where each proof stops.

## Recordings
A recording is UTF-8 text that begins with `system NAME`. Each later line is a time in whole
milliseconds, which never goes back, and an event. Blank lines and lines that begin with # are
skipped.

| Event | Meaning |
|-|-|
| `down CODE`, `down CODE repeat`, `up CODE` | A raw key event, with the code spelled as in the profile. |
| `blur`, `focus` | The window loses or gains the focus. Key events in between didn't reach the app. |
| `layout NAME` | From here on, the tester has this one of the profile's [layouts](#layouts). |
| `capslock on`, `capslock off` | Caps Lock's state. |
| `compose start`, `compose update "´"` | A composition is under way. |
| `compose commit "é"`, `compose cancel` | It ends. |
| `app text "é"` | The app typed this. Text is a JSON string. |
| `app shortcut Ctrl+S` | The app fired this shortcut. |
| `app holds Ctrl+S`, `app holds none` | All the keys that the app believes are down. |

`down`, `up` and `focus` may end with all the modifiers that the system says are down, as in
`held=Ctrl+Shift` or `held=none`. Record that if you can, since it's the best evidence after a loss
of focus. The modifiers are Ctrl, Alt, AltGr, Shift and Meta (Command, or the Windows key).

Write the events in the order that the app handled them, since its text and shortcuts are taken to
answer the latest input above them. Leave out what it did for the mouse.

## What it finds
| Finding | Meaning |
|-|-|
| stuck modifier, stuck key | The app held a key that was up. |
| missed modifier | The app didn't hold a modifier that was down. |
| doubled character | The app typed the same text twice for one keystroke, or more than was composed. |
| shortcut while composing | It fired during a composition, or on a key that one consumed. |
| doubled shortcut | It fired twice for one keystroke. |
| shortcut without a press | Its key wasn't the last one pressed. |

The app is taken to hold a key from the press that it's sent until the release, unless its own lines
show otherwise. A finding is marked *inferred* if none of those lines bears on it, and *undecided*
if the key's real state was unknown. Every finding but an undecided one counts as a divergence. Once
`app holds` has shown a modifier's finding, typed text doesn't end it, with or without a layout.

A *keystroke* is a press or a repeat in focus that the system neither made up (a *phantom*) nor copied
(an *echo*). An *ordinary* key is one that isn't a modifier, and a modifier's *twin* is its key on the
other side.

## Leaving out the setup
Testers start the recorder and then get ready, which can leave findings that have nothing to do with
the test. With `--from MS`, each recording's events at MS or later are the *test*, and the earlier ones
are the *setup*. Only the test is reported. MS is a whole number, 0 or more.

    tmp/main --profiles profiles --from 5000 examples/setup.keys

```text
examples/setup.keys (windows, from 5000 ms): no divergence found
Keys: 2 fresh presses.
Shortcuts: 1 correct.
```

- A finding or a gesture is left out if the line that it's listed under is in the setup. The first line
  and the exit code go by the findings that are reported.
- The setup is still read, so its layout and the keys that it left down apply. What's reported reads as
  it does without the option, and an excerpt may quote the setup.
- Keys counts the test's keystrokes, and the compositions that begin in it. Shortcuts and Characters
  count what the app fired and typed in it.
- A recording is unreadable if it has events but none in the test, or a bad line even in the setup.

**A divergence from the setup is still reported if it spoils the test,** and makes the exit code 1.
That's so if the app fires a shortcut in the test with its stuck modifier, or types its composed text
again there. It's also so if it counts a wrong shortcut or character in the test that no divergence
begun in the test accounts for. `app holds` alone spoils nothing. The divergence's "Meanwhile" still
counts from the setup. So tap a modifier that the setup left stuck before you begin.

## Profiles
`system NAME` selects NAME.json in the profiles folder. Only `repeats` and `keys` are required.

| Field | The system's habit |
|-|-|
| `keys` | The key for each raw code, as in `"0x53": "S"`. A modifier's name may begin with Left or Right. |
| `repeats` | `"flagged"`: repeats are marked. `{"unflagged": MS}`: they're plain presses, at most MS apart. `{"paired": MS}`: each is a release, and a press within MS. |
| `held_is_from` | Whether `held=` is from `"before"` its event's key moved, or `"after"`, the default. |
| `echo_within_ms` | A second press this soon, with no release between, is a copy. |
| `phantom` | It makes up a press and a release of `key`, `within_ms` ahead of those of `before`. |
| `one_release_for` | With both of these modifiers' keys down, it reports only the last release. |
| `releases_hidden_by` | While these modifiers are down, it may not report an ordinary key's release. |
| `typing_modifiers` | These choose a character. Any other makes a shortcut. |
| `compose_lead_ms` | The key that starts a composition may come this long before the start. |
| `compose_tail_ms` | The key that ends one may come this long after the end. |
| `compose_forwards` | These keys end a composition and then type their own character too. |
| `stand_ins` | It reports other keys' presses as these, and their releases under their own codes. |
| `layouts` | What each key types, on each named [layout](#layouts). |

A profile is refused as unreadable if `phantom`, `compose_forwards` or `stand_ins` names a key that
isn't in its `keys`. The side has to match too, so "Ctrl" doesn't name "LeftCtrl".

A modifier's Left and Right keys are judged together, so it's up only once both are known to be. If
`keys` has just one of them, that key's release shows that the modifier is up. A code with no side,
such as 0x12, doesn't count as a second key.

The samples weren't measured on real machines, so check their times and keys against yours. They name
keys by the US layout, and on Windows and X11 they take the right Alt key for AltGr.

## Layouts
A stuck Shift mostly shows as "HELLO" for "hello". To have the text checked, give the profile a
layout, and select it with a `layout` line. An unknown name makes the recording unreadable.

    "layouts": {"us": {
      "H": {"none": "h", "Shift": "H", "CapsLock": "H", "CapsLock+Shift": "h"},
      "1": {"none": "1", "Shift": "!"}}}

An entry is named `none`, or by typing modifiers and CapsLock, in any order. A key ignores a modifier
that none of its entries names. It has to list every combination of the others, with "" for typing
nothing. With Caps Lock on, an entry still serves unless another adds CapsLock to it. A profile is
refused if a layout has a key that isn't an ordinary one in `keys`, any other name for an entry, or a
combination that's missing or given twice. Each sample has a `us` layout, with Alt's characters on
macOS. They leave out Enter and Tab.

Caps Lock is unknown at the start, and after a loss of focus or any event of the key named CapsLock,
until the next `capslock` line. A capital says nothing about Shift meanwhile, so record that line
each time. One that's written out of focus no longer holds once the focus returns, so write it after
`focus`.

What's checked is the first nonempty text that answers a keystroke, repeats included. It goes by the
layout, the modifiers and Caps Lock at that press, and is compared in NFC. A keystroke is skipped if
its key isn't in the layout or is a stand-in, if a composition consumed it, if it fired a shortcut, or
if a modifier other than a typing one was down.

A text's *readings* are the key's entries that give it, and that Caps Lock's state allows. Of each
modifier that the key doesn't ignore, it shows that the app held it if every reading has it, and that
the app didn't if none has. It then starts, bears out, ends or drops that modifier's finding, as a
shortcut would, but it never ends one that `app holds` has shown. With no reading, it says nothing
about typing modifiers.

| A text is | If |
|-|-|
| wrong | It shows a modifier held that was up, or not held that was down. |
| correct | The layout gives it, whatever the unknown modifiers and Caps Lock were. |
| unverified | It's neither, as autocorrected text is. That alone is no divergence. |

A finding counts the wrong texts that show it, and a recording with a `layout` line has its texts
counted at the end of its report, as in examples/capitals.out.

## Finer rules
### AltGr
These rules apply where the profile makes up a Ctrl for AltGr, as on Windows.

While AltGr is down, an app that shows Ctrl and Alt without AltGr is giving AltGr another name. That's
no finding in `app holds`. A shortcut fired that way is wrong, and gives one finding: a stuck Ctrl, or
a missed AltGr if Ctrl may really be down.

A `held=` list with Alt is read by AltGr's state at the moment that the list describes.
- If AltGr is down, or the list names it too, Alt is its other name. The list shows AltGr down and
  says nothing about Alt, and Ctrl in it proves nothing.
- Otherwise, if AltGr is unknown and the list has Ctrl too, it says nothing about Ctrl, Alt or AltGr.
  So if you come back with the real Ctrl and Alt down, their shortcuts are unverified.
- Any other list is read as usual, and so are Shift and Meta in every list.

### Halfway lines
A line is *halfway* if it comes between a phantom's press or release and the one that it was made up
for. A halfway `app holds` says nothing about the phantom's modifier or the key that it goes with,
nor about Alt where those are Ctrl and AltGr. Other keys are judged as usual. So an app may log its
keys after every key event. A phantom isn't stuck just because a line of any kind comes halfway.
In the same way, an `app holds` between the release and the press of a paired repeat says nothing
about the key that's repeating, as long as no other key event comes between the two.

### Stand-ins
Windows reports each press that an input method takes as Process, so its sample has
`"stand_ins": ["Process"]`. A recording can't say which key that was, so a stand-in's state is
unknown after each of its presses. Its next unmarked press "may be a repeat" within the profile's
gap, and is fresh after a longer silence. Quick typing therefore shows few fresh presses. If a
composition ends on a stand-in and no key is released, the next ordinary key may be a repeat in the
same way.

An app may know which key a stand-in really was. So if `app holds` names an ordinary key after a
stand-in's press, that's undecided, until the key has been released or every such press has had a
release.

### The key that ends a composition
A key in `compose_forwards` may end a composition and then type any one character of its own. So may a
stand-in that isn't listed, if the character is a space or ASCII punctuation (U+0020 to U+007E, except
letters and digits). Any other extra character is doubled. The samples list Space and nine punctuation
keys, so change that for an input method that passes on others, or swallows some of these.

A key's own character has to differ from those that were composed, and from the others that the app
typed for the composition. So if the app makes "’" of an apostrophe, a space may follow it, but a
second "’" is doubled.

### A composition that loses the focus
A recording can't always say whether a composition survived a loss of focus. Suppose that one is
unfinished when the focus returns, its next event is an update, a commit or a cancel, and at most one
keystroke of an ordinary key has come since the focus last returned. Then it's the same composition,
and it consumes that key, however late the event comes. A repeat counts as a keystroke.

After more keystrokes, a cancel still ends the old composition, but an update or a commit begins a new
one, as a start always does. The last key is then only consumed within `compose_lead_ms`.

### Joined compositions
One key may end a composition and start the next, as is usual in Korean. Until another key comes, the
app may then type each one's text once, before or after its commit or cancel. A composition's text is
what it commits, or else its last update that isn't empty. **A copy of one's text belongs to that one,
and any other text goes by its place,** to the latest commit or cancel above it. If the two texts are
the same, the first copy is the first one's. After a cancel, a text that's no copy still goes to the
commit before, if that hasn't been typed in full or the text only repeats its characters.

## Known limits
### A correct app can be blamed
- **Alt+Tab.** An inferred finding counts, even if no key was pressed. So an app that forgets its keys
  on losing the focus should log `app holds none` then.
- **A release seen out of focus** still holds when the focus returns, though the key may have been
  pressed again unseen. Its shortcut or capital is then wrong, unless `held=` shows that it's down.
- **Twins that can't be told apart.** If one code stands for both keys, as 0x11 does on Windows, or the
  profile lists only one, a held twin can be called stuck. List separate codes, or record `held=`.
- **A misspelled name in `keys`,** such as "LeftControl" or "Caps_Lock", is accepted as an ordinary key.
  A right shortcut or capital then gives a stuck modifier.
- **Automatic capitals** look like a stuck Shift if there's a layout. Turn them off while you record.
- **A shortcut on a stand-in.** Ctrl+S on a press of Process is a "shortcut without a press", even if
  the key was S.
- **The last key's own character** is called doubled if it's a digit or "。" after a stand-in, if it
  repeats one of the others, or if Shift went down between the key and the commit. So is a letter after
  a dead key that it doesn't join, unless the commit has both, as in `compose commit "´x"`.
- **The next letter** is consumed, and called doubled, if it comes within `compose_tail_ms` of a slow
  commit.
- **The same commit again,** with no key between, is taken for an echo if the last key had one. Even a
  minute later, its text is called doubled.
- **Text in pieces.** An emoji that's logged as its two UTF-16 halves is called doubled. So is a paste
  that's logged a character at a time, if any letter comes twice.
- **Joined compositions.** Text that the app changes, or that no update shows, is no copy. So the
  second's may be called doubled if it comes before that one ends, and the first's if it comes after
  the second's commit. So may changed text that begins with the other's. A copy is only traced to the
  nearest composition on either side that has text, so three that are all typed late may be blamed.

### A faulty app can be missed
- **A system that repeats a commit or its key.** Composed text that's typed twice isn't reported if one
  key gives two commits, or if Process ends the composition and Enter then follows as itself.
- **Keys that aren't consumed.** A composing key's shortcut can count as correct if the key comes more
  than `compose_lead_ms` before the start. Of two keys within that time, only the last is consumed, so
  the first's can too. So can that of a modifier alone that ends a composition after a loss of focus.
- **Two keystrokes after coming back,** even a press and its repeat, are past the rule for a composition
  that loses the focus. Their shortcuts can count as correct, and text that was also typed on losing the
  focus isn't called doubled.
- **A key held past a composition.** If Enter ends one as Process and an earlier letter is then released,
  Enter's repeat is a fresh press, and its shortcut is correct.
- **A late echo** on X11, after 4 ms or more, is a repeat. It may type or fire its shortcut again.
- **Doubles that look right.** "aa" in one `app text` can't be told from a pair of quotes. Any character
  that differs can pass for the last key's own, as in "ABB" for "ab", or a stray full stop after a
  stand-in. If two joined compositions have the same text, an extra copy may pass for the second's.
- **An unknown key** is only undecided. That's so after a `focus` with no `held=`, even once one twin has
  been tapped, and on macOS however long ago Command hid a key's release.
- **A second loss of focus** can hide a stuck modifier. If it leaves the modifier unknown, and the app
  later lets go, there's no finding, though the app fired a shortcut with it and listed it. If it shows
  only as a second `focus`, the app's letting go drops an inferred finding, though a key was pressed.
- **An empty `app text`** clears an inferred stuck Ctrl, though nothing was typed.
- **Text in place of a shortcut.** If Ctrl is held and S types "s", that's no missed modifier.
- **A `capslock` line** between that key's press and its release is forgotten at the release, so a stuck
  Shift's capitals are unverified.
- **With `--from` and no layout,** a Shift that stuck in the setup isn't reported for its capitals.

### A report can mislead
- **An old cause.** A modifier that sticks after the app has recovered from a lost release can be put
  down to that old release, and the excerpt then skips the events responsible.
- **A key that sticks behind a stand-in** is unexplained, and its excerpt may lack the release.
- **Paired repeats** of a missed modifier each give a new divergence.
- **A clock that doesn't start near 0** can make a fresh press of the first repeat of a modifier that
  was held as the recording began.
- **A lost release.** Where repeats aren't marked, the key's next press is a repeat, even a minute later.
- **A dropped composition** may be taken for one with the next. If the system drops it on a loss of
  focus, record a `compose cancel` then, or a `compose start` for the next.
- **A double of joined compositions** with the same text may be reported under the second.
- **A profile that links outside its folder** is refused, with "access is denied" and advice about
  package.stet. A link to the folder itself works.

## The proofs and tests in detail
The proofs begin once the files have been read, and end before the report is worded and the exit code
is chosen. src/history.stet defines their terms. Whatever isn't listed here is only tested.

Three gaps apply to several of the rules below.
- **They go by what the recording shows.** So a release seen out of focus counts.
- **Which modifiers were down at a press is only partly proved.** It's only tested that a `held=` list
  sets the right ones, that those taken to be down really were, and that a released modifier with two
  keys is known to be up.
- **Which key or composition a text answers is only tested.** A text that's taken to answer none is
  never called doubled or wrong.

### Presses and repeats
- A keystroke isn't fresh if it's marked as a repeat. On a system that doesn't mark them, nor is it if
  - its key was pressed, and nothing since has shown a release or could have hidden one;
  - its key may be down, and the key moved or the focus returned within the profile's gap;
  - it's the second half of a paired repeat, even as a stand-in; or
  - it may be the key that just ended a composition as a stand-in, now repeating under its own code.
- A keystroke of an ordinary key that was up is fresh, unless it's marked, is paired with a release,
  or is or follows a stand-in. That other real presses are fresh is only tested.
- A loss of focus makes every key unknown. A key stays unknown until an event of that key or its
  twin, or for a modifier, a `held=` list. No key is taken for released without such an event.
- Releasing a modifier that has just one key leaves it up, unless `held=` says that it's still down.
- An ordinary key that the profile names as a stand-in is unknown after each of its presses.

### Compositions
- A composition *consumes* each keystroke that comes during it. It also consumes the ordinary one just
  before its start and the one just after its end, within the profile's times. Where a profile has
  echoes, which commits are copies and so end nothing is only tested.
- If the focus returns to an unfinished composition, the composition's next event counts as its start.
  If that isn't `compose start`, and just one ordinary keystroke has come since the focus returned, that
  keystroke is consumed, however long ago it was. That it's listed as the same composition is only tested.
- No other keystroke is consumed.
- A consumed keystroke never counts as a correct shortcut, or as a correct or wrong character. A shortcut
  on one, or during a composition, is always judged a "shortcut while composing".

### Shortcuts
- Every shortcut is judged, by the latest keystroke since the window gained the focus.
- A correct shortcut came from a fresh press of its key, with just its own modifiers down and none
  unknown. It's only tested that a right shortcut is counted as correct, and that one which fires twice,
  or without its key, is counted as wrong.
- A correct shortcut names every modifier that was pressed, or lost from view, with no sign since of its
  release or its twin's. Where a Ctrl is made up for AltGr, `held=Ctrl+Alt` is no sign of AltGr's release.
- Every shortcut that's counted as wrong comes with a divergence. If its modifiers were wrong, that's a
  stuck or missed modifier. It's only tested that the report names each one.

### Typed text
- A checked text is never wrong if the layout gives it for some state of the modifiers and Caps Lock
  that fits what was known at its press. One that isn't wrong is correct just if the layout gives it for
  every such state. It's only tested that the right keystrokes are checked, and that a text which shows
  a wrong modifier is called wrong.
- Caps Lock is only known from a `capslock` line, with no `blur`, `focus` or event of its key since.
- Every character that's counted as wrong comes with a divergence, which began at its press or earlier.
- If two `app text` lines give the same text for one keystroke, and it went into no committed text, a
  doubled character is found. Where one key joins two compositions, that leaves out a copy of either
  one's text, or a text that's taken for the first's. Finding doubles of those, and of committed text,
  is only tested.

### Findings
- If a key was pressed, or lost from view, the app isn't blamed for its being stuck until there's a sign
  of its release or its twin's. It's only tested that a held twin isn't called stuck, and likewise a key
  that's held behind a stand-in, is in the middle of a paired repeat, or is only shown down by `held=`.
- "The first key that it affects" never comes after a fresh press of an ordinary key whose shortcut
  or wrong text the same finding counts.
- A stuck or missed modifier's finding is never about an ordinary key.
- An excerpt has every event that its finding marks, and at most 32 in all. That rests on a limit of
  eight marks, which is checked as each finding is made. That the marked events are the ones responsible
  is only tested.

### With `--from`
- No finding that begins in the test is hidden, and no finding is changed.
- `--from 0` leaves out no finding. That it changes just a report's first line is only tested.
- Each wrong shortcut and character in the test still comes with a divergence. A stuck modifier's
  divergence stays if it counts a shortcut in the test.
- A finding from the setup only stays if it blames a line in the test. It's only tested that such a line
  is really wrong, and that the finding stays if composed text is typed again in the test.

### Profiles that are accepted
`phantom`, `compose_forwards`, `stand_ins` and the layouts list only keys that are in `keys`.

### The tests
Besides examples, there are three kinds of test.
- A model of a tester knows what really happened, on all three systems, with and without an input
  method or a layout. The findings, counts and causes have to agree with it, for a careful app and for
  a naive one.
- A second model has an app that calls AltGr Ctrl+Alt. No misfire is correct, and no modifier is misread.
- Drawn recordings and profiles try events in any order, halfway lines, composed text in any pieces,
  joined compositions and each start for `--from`. With drawn layouts, each text's verdict has to agree
  with a slow model that tries every state of the keys.

A recording is held in memory. A million events with 125,000 findings take about 2 seconds and
600 MB. With a layout and 333,000 findings, they take about 4 seconds and 950 MB.
