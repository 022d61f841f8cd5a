// Puts the passes over a recording together.
import ./belief
import ./characters { Characters }
import ./doubles
import ./findings { Finding }
import ./gestures { At, Gestures }
import ./history
import ./keys { Modifier, Side }
import ./profile { Milliseconds, Profile }
import ./recording { Event }
import ./shortcuts { Verdict }

pub data Analysis {
  events: List<Event>,
  rebuilt: Gestures,
  verdicts: List<Verdict>,  // one for each shortcut that the app fired
  characters: Characters,
  findings: List<Finding>,       // in the order of the recording
  test_start: Milliseconds = 0,  // Earlier events are the setup, which isn't counted or listed.
}

pub fn Analysis.is_in_test(self, at: At) -> Bool { @events[at].time >= @test_start }

pub fn analyze(take events: List<Event>, habits: Profile) -> Analysis {
  claim result.events == old events and result.rebuilt.agrees_with(result.events, habits)
  claim result.test_start == 0
  claim result.rebuilt.roles.size == result.events.size
  claim result.verdicts.size == result.rebuilt.firings.size

  // A shortcut is judged as mid-composition just if one was under way, or consumed its key.
  claim every index, firing in result.rebuilt.firings {
    (result.verdicts[index] == :mid_composition)
      == (history.is_composing(result.events, firing.at)
        or (history.last_keystroke(result.events, firing.at, habits) is some(press)
          and history.is_consumed(result.events, result.rebuilt.roles, press, habits)))
  }

  // Neither a key that was only held nor one that composed text counts as a correct shortcut.
  claim every index, firing in result.rebuilt.firings {
    if result.verdicts[index] == :correct {
      history.last_keystroke(result.events, firing.at, habits) is some(press)
        and not history.looks_like_repeat(result.events, press, habits)
        and not history.is_consumed(result.events, result.rebuilt.roles, press, habits)
    }
  }

  // Nor does the one key that ends a composition after the focus returns, however late it ends.
  claim every index, firing in result.rebuilt.firings {
    if history.last_keystroke(result.events, firing.at, habits) is some(press)
        and history.ends_composition_alone(result.events, press, habits) {
      result.verdicts[index] != :correct
    }
  }

  // A correct shortcut leaves out no modifier that may be down, such as an AltGr that's listed as
  // Ctrl+Alt.
  claim every index, firing in result.rebuilt.firings {
    every modifier: Modifier, side: Side {
      if result.verdicts[index] == :correct
          and history.last_keystroke(result.events, firing.at, habits) is some(press)
          and history.may_be_down(result.events, press + 1, :modifier(modifier, side), habits) {
        firing.chord.modifiers.has(modifier)
      }
    }
  }

  // Every wrong shortcut comes with a finding that counts as a divergence.
  claim every index, firing in result.rebuilt.firings {
    match result.verdicts[index] {
      :correct | :on_repeat | :unverified => true
      :mid_composition | :unprompted | :doubled => any finding in result.findings {
        finding.at == firing.at and finding.certainty == :shown
      }
      :wrong_modifiers => history.last_keystroke(result.events, firing.at, habits) is some(press)
        and any finding in result.findings { finding.shows_wrong_modifier_by(press) }
    }
  }

  // A text that my layout gives for keys that I may have held, with a Caps Lock that may have
  // changed unseen, is never wrong.
  claim every index, character in result.characters {
    result.rebuilt.strokes.get(index) is some(stroke)
      and characters.follows_layout(character, stroke, result.events, habits)
  }

  // Every wrong character comes with a finding that counts as a divergence.
  claim every index, character in result.characters {
    if character.verdict == :wrong {
      result.divergence_count() > 0 and any finding in result.findings {
        finding.shows_wrong_modifier_by(result.rebuilt.strokes[index].at)
      }
    }
  }

  // A key that composed text is never counted as a character.
  claim every index, _ in result.characters {
    press = result.rebuilt.strokes[index].at
    not history.is_consumed(result.events, result.rebuilt.roles, press, habits)
      and not history.ends_composition_alone(result.events, press, habits)
  }

  claim result.accounts_for_wrong_answers()
  claim doubles.are_all_reported(result.rebuilt, result.findings)

  rebuilt = gestures.rebuild(events, habits)
  proof gestures.strokes_keep_modifiers(rebuilt, events, habits)
  proof history.lone_keys_are_consumed(events, habits)
  verdicts = shortcuts.judge_all(rebuilt)
  checked = characters.check_all(events, rebuilt, habits)
  var found = belief.findings_of(events, rebuilt, checked, habits)
  found += shortcuts.findings_of(rebuilt, verdicts)
  found += doubles.findings_of(rebuilt, habits)
  found.sort_by_int(finding => finding.at)
  Analysis { events, rebuilt, verdicts, characters: checked, findings: found }
}

// An undecided finding isn't held against the app.
pub fn Analysis.divergence_count(self) -> Int {
  @findings.count(finding => finding.certainty != :undecided)
}

// Each wrong shortcut and character in the test has a divergence that tells of it.
pub spec fn Analysis.accounts_for_wrong_answers(self) -> Bool {
  (every index, firing in @rebuilt.firings {
    @verdicts.get(index) is some(:correct | :on_repeat | :unverified) or @accounts_for(firing.at)
  })
    and every _, character in @characters {
      character.verdict != :wrong or @accounts_for(character.typing.at)
    }
}

spec fn Analysis.accounts_for(self, answer: At) -> Bool {
  not history.is_from(@events, answer, @test_start)
    or (@divergence_count() > 0 and any finding in @findings { finding.accounts_for(answer) })
}
