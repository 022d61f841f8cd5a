# Reviews

## 2027-01-08, at 0516f25
Tried on the built program, with the sample profiles:
- About 40 recordings by hand: compositions that run into each other or lose the focus, an app that
  types while it holds a modifier, key events out of focus, and the gaps in README.md and NOTES.md.
- 20,000 random recordings, each whole, with `--from 0` and with a later start. None panicked, lost or
  changed a finding of the test, or counted something wrong without a divergence.
- Odd values of `--from`, the largest time, CR LF, byte-order marks, text that looks like an event, a
  file cut short, two recordings in one file, links, pipes and a full disk. None gave a wrong report.
- Twelve shapes of long recording, most of a million events. They took up to 3 s and 800 MB, but for
  one with 1.5 million findings, which took 8 s and 2.5 GB.

### Bugs, worst first
Run each as `tmp/main -p profiles r.keys`.

**1. Doubled text is missed if the next composition is canceled before another key is pressed.**

    system x11
    0 compose start
    2000 down 65
    2001 compose commit "你"
    2001 compose update ""
    2001 compose cancel
    2002 app text "你"
    2003 app text "你"

- Right: a doubled character, and exit 1. Space ended a composition and the app typed its text twice,
  which is rule 11 in NOTES.md.
- Got: "no divergence found", and exit 0. Without the `cancel` line, it's found.
- It's also missed if the doubled text is the canceled one. To see that, replace the last two lines of
  bug 2's input with `3001 compose cancel`, `3002 app text "ㄱ"` and `3003 app text "ㄱ"`.

**2. An app that types just what was composed is blamed for a doubled character.** One key ends a
syllable and starts the next, as is usual in Korean, and the app types the second on losing the focus.

    system macos
    0 compose start
    2000 down 15
    2001 compose commit "한"
    2001 app text "한"
    2002 compose update "ㄱ"
    2050 up 15
    3000 blur
    3001 app text "ㄱ"
    3001 compose commit "ㄱ"

- Right: no divergence, and exit 0. "한" and "ㄱ" were each composed once and typed once. Text may come
  before its commit: without the two "한" lines, this passes.
- Got: `line 9: doubled character: the app typed "한ㄱ" for the composed "한"`, and exit 1. It's the same
  if the last line is `compose cancel`.

**3. One stuck modifier gives a new divergence for each letter, and `--from` can't leave it out.** The
Windows key sticks once. The app goes on typing, and says each time that it still holds Meta.

    system windows
    0 down 0x5B
    100 blur
    900 focus held=none
    901 app holds Meta
    7000 down 0x48
    7001 app text "h"
    7001 app holds Meta
    7100 down 0x49
    7101 app text "i"
    7101 app holds Meta

- Right: 1 divergence, at line 4, which lasts to the end. NOTES.md says that one stuck modifier is one
  finding, and only lets typed text overrule an inferred one. With `--from 5000`, no divergence and
  exit 0, since it began in the setup and spoils no shortcut or character.
- Got: 3 divergences, all from the press on line 2. Two say "it ends here" just above the app's own
  `app holds Meta`. With `--from 5000`, 2 divergences and exit 1. A recording with 250,000 letters gave
  about as many divergences, in 86 MB.

**4. An emoji that's logged as its two UTF-16 halves is called doubled.** Windows sends it to an app
that way, and JSON's grammar allows each half.

    system windows
    0 compose commit "😀"
    1 app text "\ud83d"
    1 app text "\ude00"

- Right: no divergence, since composed text may be typed in pieces, or else an unreadable line 3.
- Got: `line 4: doubled character: the app typed "��" for the composed "😀"`, and exit 1.

### For the owner to decide
Each of these was seen, and could mislead a tester, but is documented or could be what you want.

Not yet settled:
- **A release that's seen out of focus still holds when the focus returns,** though the key could have
  been pressed again unseen. On Windows, `0 down 0xA2`, `100 blur`, `110 up 0xA2 held=none`, `5000 focus`,
  `5100 down 0x53`, `5101 app shortcut Ctrl+S`, `5200 up 0xA2` gives a stuck Ctrl. Likewise, a Shift that
  I come back with makes a right capital wrong. That strains rules 4 and 14, unless the recorder sees
  every key while away. You settled the same question the other way for `capslock`.
- **Composed text that's typed twice exits 0 if the system repeats itself,** despite rule 11. That's so
  if one key gives two commits of "你", and the app types each. It's also so if Process ends the
  composition, Enter follows as itself 2 ms later, and the app types the text after each.
- **`--from` keeps a Ctrl that stuck in the setup and fires Ctrl+S in the test,** and exits 1, though the
  ticket leaves it out. This is the open question in NOTES.md. But with no layout, a Shift that stuck in
  the setup gives "no divergence found", even with `app text "H"` and `app holds Shift` in the test.
- **A profile that's a link to a file outside the profiles folder is refused,** with "access is denied"
  and advice about package.stet. A link to the folder itself, or to a recording, works.

Known limits that let a faulty app exit 0:
- Enter's shortcut counts as correct if I come back to an unfinished composition, and Enter repeats
  before the commit. So does a key's if its composition starts 1 ms past `compose_lead_ms`.
- On Windows, if Enter ends a composition as Process and an earlier letter is then released, Enter's
  repeat is a fresh press, and its shortcut is correct.
- "aa" in one `app text`, for one press of A, isn't doubled.
- After a `focus` with no `held=`, I tap LeftCtrl, and S then fires Ctrl+S. That's only undecided.

Known limits that make a correct app exit 1:
- One Alt+Tab, if the app doesn't log its keys.
- Both Ctrl keys recorded as 0x11, with one released and the other used for a shortcut.
- "´x" typed for a commit of "´", or a "。" that's passed on after Process.
- Ctrl+S fired on a Process press.
- An automatic capital, with a layout.

## 2027-01-08, a second review, at 22e1bff
The code is the same, so bugs 1 to 4 are still open. Tried on the built program:
- About 70 recordings by hand: what drops an inferred finding, a second fault after the app has
  recovered, empty and changed text, modifiers that repeat or come mid-composition, and echoes.
- 22 odd or broken profiles, and text with terminal controls. Each malformed profile was refused.
- 10,000 random recordings on 100 random profiles, each also with `--gestures`, with the sides of Shift
  and Meta swapped, and with the clock shifted. None panicked. Only the clock changed a count (bug 14).
- Seven long recordings with `--gestures`, of up to a million events, and 5,000 files in one run.
  None took over 3 s.

### Bugs, worst first
Run each as `tmp/main -p profiles r.keys`, with a line break in place of each "; ".

**5. A stuck Ctrl isn't reported at all, though the app fires a shortcut with it and says it holds it.**

    system windows; 0 down 0xA2; 100 blur; 900 focus held=none; 1000 blur; 2000 focus
    4000 down 0x53; 4001 app shortcut Ctrl+S; 4001 app holds Ctrl; 5000 app holds none

- Right: a finding about Ctrl, undecided at the least. The app's own lines show that it held Ctrl while
  its state was unknown. Without the events at 900 and 1000, that undecided finding is reported.
- Got: "no divergence found", with no finding of any kind, and exit 0. Without the last line there's a
  finding, but it's marked inferred, and neither counts the shortcut nor quotes the app's lines.

**6. A composed character that's typed twice is missed if the app changes it.** A dead key and Space
give an apostrophe, as on US International, and the app has smart quotes.

    system windows; 0 down 0xDE; 1 compose start; 200 down 0x20; 201 compose commit "'"
    202 app text "’"; 203 app text "’"

- Right: a doubled character, and exit 1. The app "typed the same text twice for one keystroke", as
  README.md defines it.
- Got: "no divergence found", and exit 0. So does "I" twice for a commit of "i". Both are found if
  Enter ends the composition.

**7. An app that types nothing is cleared of a stuck Ctrl, if it logs the empty text.**

    system windows; 0 down 0xA2; 100 blur; 900 focus held=none; 2000 down 0x48; 2001 app text ""

- Right: an inferred stuck Ctrl, and exit 1, as without the last line. NOTES.md lets typed text
  contradict it, but nothing was typed, which is just what a stuck Ctrl causes.
- Got: "no divergence found", and exit 0.

**8. Composed text doesn't clear a correct app after Alt+Tab.**

    system windows; 0 down 0xA4; 100 blur; 900 focus held=none
    2000 down 0xE5; 2001 compose commit "你"; 2002 app text "你"

- Right: no divergence, as when H types "h". NOTES.md says "Any typed text contradicts a modifier that
  isn't a typing one".
- Got: an inferred stuck Alt that "lasted to the end of the recording", and exit 1. So does plain text
  with Shift pressed before it arrives: `2000 down 0x48; 2001 down 0xA0; 2002 app text "h"`.

**9. A stuck Ctrl is put down to old events that the app had recovered from.**

    system windows; 0 down 0xA2; 100 blur; 900 focus held=none; 901 app holds none
    2000 down 0x48; 2001 app text "h"; 2050 up 0x48
    60000 down 0xA3; 60100 up 0xA3; 61000 down 0x53; 61001 app shortcut Ctrl+S

- Right: "The app was sent the release, but went on as if the key were down", with RightCtrl's release
  on line 10 (rule 7). The last four events give that alone, and the app had let go of LeftCtrl at 901.
- Got: "It was released while the window was out of focus", with lines 2 to 4 marked. The excerpt skips
  RightCtrl's press and release, and `app holds none` too.

**10. Space's own space is called doubled if Shift goes down before the commit arrives.**

    system x11; 0 compose start; 100 down 65; 110 down 50; 115 compose commit "한"; 116 app text "한 "

- Right: no divergence, as without Shift. Space may end a composition and type its own character.
- Got: `doubled character: the app typed "한 " for the composed "한"`, and exit 1.

**11. The same text, committed again a minute later, is taken for an echo.** No key is recorded in
between, as when an emoji picker takes them.

    system x11; 100 down 65; 101 down 65; 102 compose commit "😀"; 103 app text "😀"; 150 up 65
    60000 compose commit "😀"; 60001 app text "😀"

- Right: 2 compositions and no divergence, as without the echo at 101. Echoes come within 3 ms.
- Got: 1 composition, `the app typed "😀😀" for the composed "😀"`, and exit 1.

**12. Where repeats are paired, one missed modifier is a new divergence at each of its repeats.**

    system x11; 0 down 50; 1 app holds none; 500 up 50; 500 down 50; 501 app holds none
    530 up 50; 530 down 50; 531 app holds none

- Right: 1 divergence, "however often it repeats" (NOTES.md), as on Windows (rule 6).
- Got: 3 divergences, though the Keys line says "1 fresh press, 2 repeats".

**13. A finding is dropped if a later loss of focus shows only as a second `focus`.**

    system windows; 0 down 0xA4; 100 blur; 900 focus held=none; 2000 down 0x48
    4000 focus held=none; 4001 app holds none

- Right: an inferred stuck Alt, and exit 1, as with `3000 blur` added. NOTES.md keeps it if a key was
  pressed and the focus was lost again, and says that such a `focus` means a loss.
- Got: "no divergence found", and exit 0.

**14. A held Ctrl's repeat is a fresh press if the recording's clock doesn't start near 0.**

    system windows; 5000 up 0x0D held=Ctrl; 5030 down 0xA2 held=Ctrl

- Right: "1 that may be a repeat" (rule 1), as with the times 0 and 30.
- Got: "1 fresh press".

### For the owner to decide
Each of these was seen, and is documented or could be what you want.

A faulty app exits 0:
- **Ctrl is held, and S types "s" where it should save.** That's no missed modifier, even with a layout.
- **On X11, a copy of a press that comes 4 ms late is a repeat,** though repeats there have a release
  first. So "a" typed for each isn't doubled, and Enter's copy after a commit may fire its shortcut.
- **On macOS, a key whose release Command hid is only undecided,** even if the app still holds it a
  minute after Command went up.
- A `capslock` line between that key's press and its release is forgotten at the release. With a
  recorder that writes it there, a stuck Shift's capitals are then unverified.

A correct app exits 1:
- **A misspelled name in a profile's `keys` is accepted as an ordinary key.** With "LeftControl", a
  right Ctrl+S gives a stuck Ctrl. With "Caps_Lock", a capital after a tap of it gives a stuck Shift.
- On macOS, the next letter is consumed if it comes within `compose_tail_ms` of a slow commit, even
  though E has ended the composition. "é" and then "t" is called doubled.
- A paste that's logged a character at a time is doubled if any letter comes twice.
