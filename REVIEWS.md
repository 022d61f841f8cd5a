# Reviews

## 2027-01-08, at 0516f25
Tried on the built program, with the sample profiles:
- About 40 recordings by hand: compositions that run into each other or lose the focus, an app that
  types while it holds a modifier, key events out of focus, and the gaps in README.md and NOTES.md.
- 20,000 random recordings, each whole, with `--from 0` and with a later start. None panicked, lost or
  changed a finding of the test, or counted something wrong without a divergence.
- Odd values of `--from`, the largest time, CR LF, byte-order marks, text that looks like an event, a
  file cut short, two recordings in one file, links, pipes and a full disk. None gave a wrong report.
- Twelve shapes of long recording, most of a million events. They took up to 3 s and 800 MB, but for
  one with 1.5 million findings, which took 8 s and 2.5 GB.

### Bugs, worst first
Run each as `tmp/main -p profiles r.keys`.

**1. Doubled text is missed if the next composition is canceled before another key is pressed.**

    system x11
    0 compose start
    2000 down 65
    2001 compose commit "你"
    2001 compose update ""
    2001 compose cancel
    2002 app text "你"
    2003 app text "你"

- Right: a doubled character, and exit 1. Space ended a composition and the app typed its text twice,
  which is rule 11 in NOTES.md.
- Got: "no divergence found", and exit 0. Without the `cancel` line, it's found.
- It's also missed if the doubled text is the canceled one. To see that, replace the last two lines of
  bug 2's input with `3001 compose cancel`, `3002 app text "ㄱ"` and `3003 app text "ㄱ"`.

**2. An app that types just what was composed is blamed for a doubled character.** One key ends a
syllable and starts the next, as is usual in Korean, and the app types the second on losing the focus.

    system macos
    0 compose start
    2000 down 15
    2001 compose commit "한"
    2001 app text "한"
    2002 compose update "ㄱ"
    2050 up 15
    3000 blur
    3001 app text "ㄱ"
    3001 compose commit "ㄱ"

- Right: no divergence, and exit 0. "한" and "ㄱ" were each composed once and typed once. Text may come
  before its commit: without the two "한" lines, this passes.
- Got: `line 9: doubled character: the app typed "한ㄱ" for the composed "한"`, and exit 1. It's the same
  if the last line is `compose cancel`.

**3. One stuck modifier gives a new divergence for each letter, and `--from` can't leave it out.** The
Windows key sticks once. The app goes on typing, and says each time that it still holds Meta.

    system windows
    0 down 0x5B
    100 blur
    900 focus held=none
    901 app holds Meta
    7000 down 0x48
    7001 app text "h"
    7001 app holds Meta
    7100 down 0x49
    7101 app text "i"
    7101 app holds Meta

- Right: 1 divergence, at line 4, which lasts to the end. NOTES.md says that one stuck modifier is one
  finding, and only lets typed text overrule an inferred one. With `--from 5000`, no divergence and
  exit 0, since it began in the setup and spoils no shortcut or character.
- Got: 3 divergences, all from the press on line 2. Two say "it ends here" just above the app's own
  `app holds Meta`. With `--from 5000`, 2 divergences and exit 1. A recording with 250,000 letters gave
  about as many divergences, in 86 MB.

**4. An emoji that's logged as its two UTF-16 halves is called doubled.** Windows sends it to an app
that way, and JSON's grammar allows each half.

    system windows
    0 compose commit "😀"
    1 app text "\ud83d"
    1 app text "\ude00"

- Right: no divergence, since composed text may be typed in pieces, or else an unreadable line 3.
- Got: `line 4: doubled character: the app typed "��" for the composed "😀"`, and exit 1.

### For the owner to decide
Each of these was seen, and could mislead a tester, but is documented or could be what you want.

Not yet settled:
- **A release that's seen out of focus still holds when the focus returns,** though the key could have
  been pressed again unseen. On Windows, `0 down 0xA2`, `100 blur`, `110 up 0xA2 held=none`, `5000 focus`,
  `5100 down 0x53`, `5101 app shortcut Ctrl+S`, `5200 up 0xA2` gives a stuck Ctrl. Likewise, a Shift that
  I come back with makes a right capital wrong. That strains rules 4 and 14, unless the recorder sees
  every key while away. You settled the same question the other way for `capslock`.
- **Composed text that's typed twice exits 0 if the system repeats itself,** despite rule 11. That's so
  if one key gives two commits of "你", and the app types each. It's also so if Process ends the
  composition, Enter follows as itself 2 ms later, and the app types the text after each.
- **`--from` keeps a Ctrl that stuck in the setup and fires Ctrl+S in the test,** and exits 1, though the
  ticket leaves it out. This is the open question in NOTES.md. But with no layout, a Shift that stuck in
  the setup gives "no divergence found", even with `app text "H"` and `app holds Shift` in the test.
- **A profile that's a link to a file outside the profiles folder is refused,** with "access is denied"
  and advice about package.stet. A link to the folder itself, or to a recording, works.

Known limits that let a faulty app exit 0:
- Enter's shortcut counts as correct if I come back to an unfinished composition, and Enter repeats
  before the commit. So does a key's if its composition starts 1 ms past `compose_lead_ms`.
- On Windows, if Enter ends a composition as Process and an earlier letter is then released, Enter's
  repeat is a fresh press, and its shortcut is correct.
- "aa" in one `app text`, for one press of A, isn't doubled.
- After a `focus` with no `held=`, I tap LeftCtrl, and S then fires Ctrl+S. That's only undecided.

Known limits that make a correct app exit 1:
- One Alt+Tab, if the app doesn't log its keys.
- Both Ctrl keys recorded as 0x11, with one released and the other used for a shortcut.
- "´x" typed for a commit of "´", or a "。" that's passed on after Process.
- Ctrl+S fired on a Process press.
- An automatic capital, with a layout.
