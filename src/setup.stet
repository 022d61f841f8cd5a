// Leaves out a recording's setup, which is what the tester did before the test began.
//
// The whole recording is analyzed first, since the setup decides what's down as the test begins.
import ./analysis { Analysis }
import ./findings { Finding }
import ./gestures { At }
import ./history
import ./profile { Milliseconds }

pub fn leave_out(take whole: Analysis, test_start: Milliseconds) -> Analysis {
  proved require whole.test_start == 0 and whole.accounts_for_wrong_answers()
  claim identical(result, Analysis { ..old whole, test_start, findings: result.findings })

  // No finding that begins in the test is hidden, and none is changed.
  claim every finding in (old whole).findings {
    if history.is_from(result.events, finding.at, test_start) { result.findings.has(finding) }
  }

  claim every finding in result.findings { (old whole).findings.has(finding) }
  claim if test_start == 0 { identical(result, old whole) }

  // I'm still told of each wrong answer in the test, and of each stuck modifier in its shortcuts.
  claim result.accounts_for_wrong_answers()
  claim every finding in (old whole).findings {
    every at in finding.kept_for {
      if finding.topic == :stuck_modifier
          and history.is_from(result.events, at, test_start)
          and result.events[at].action is :app_shortcut(_) {
        result.findings.has(finding)
      }
    }
  }

  // A finding from the setup only stays for one of the app's lines in the test.
  claim every finding in result.findings {
    history.is_from(result.events, finding.at, test_start)
      or any at in finding.kept_for { history.is_from(result.events, at, test_start) }
  }

  var analyzed = Analysis { ..whole, test_start }
  explained = explained_in_test(analyzed)
  var found = replace(edit analyzed.findings, [])
  found.retain(it => analyzed.is_in_test(it.at) or is_needed(it, explained, analyzed))
  prove every finding in (old whole).findings {
    every at in finding.kept_for {
      if history.is_from(analyzed.events, at, test_start) {
        any kept in found { kept.accounts_for(at) }
      }
    }
  } by {
    cases explained.has(at)
  }

  Analysis { ..analyzed, findings: found }
}

// The app's lines that a finding which begins in the test accounts for.
fn explained_in_test(analyzed: Analysis) -> Set<At> {
  claim every at in result {
    any finding in analyzed.findings {
      history.is_from(analyzed.events, finding.at, analyzed.test_start) and finding.accounts_for(at)
    }
  }

  var explained = Set<At>()
  for finding in analyzed.findings {
    if analyzed.is_in_test(finding.at) { explained.extend(finding.kept_for) }
  }

  explained
}

// Wherever it began, a finding is needed if one of its lines in the test would have no other.
// A tester is also told of every stuck modifier in a shortcut, whatever else is wrong with that.
fn is_needed(finding: Finding, explained: Set<At>, analyzed: Analysis) -> Bool {
  finding.kept_for.any(at => {
    is_stuck_in_shortcut =
      finding.topic == :stuck_modifier and analyzed.events[at].action is :app_shortcut(_)
    analyzed.is_in_test(at) and (is_stuck_in_shortcut or not explained.has(at))
  })
}
