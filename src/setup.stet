// Leaves out a recording's setup, which is what the tester did before the test began.
//
// The whole recording is analyzed first, since the setup decides what's down as the test begins.
import ./analysis { Analysis }
import ./findings { Finding }
import ./gestures { At }
import ./profile { Milliseconds }

pub fn leave_out(take whole: Analysis, test_start: Milliseconds) -> Analysis {
  var analyzed = Analysis { ..whole, test_start }
  explained = explained_in_test(analyzed)
  var found = replace(edit analyzed.findings, [])
  found.retain(it => analyzed.is_in_test(it.at) or is_needed(it, explained, analyzed))
  Analysis { ..analyzed, findings: found }
}

// The wrong answers that a finding which begins in the test accounts for.
fn explained_in_test(analyzed: Analysis) -> Set<At> {
  var explained = Set<At>()
  for finding in analyzed.findings {
    if analyzed.is_in_test(finding.at) { explained.extend(finding.wrong_answers) }
  }

  explained
}

// Wherever it began, a finding is needed if a wrong answer in the test would have none without it.
// A tester is also told of every stuck modifier in a shortcut, whatever else is wrong with that.
fn is_needed(finding: Finding, explained: Set<At>, analyzed: Analysis) -> Bool {
  finding.wrong_answers.any(at => {
    is_stuck_in_shortcut =
      finding.topic == :stuck_modifier and analyzed.events[at].action is :app_shortcut(_)
    analyzed.is_in_test(at) and (is_stuck_in_shortcut or not explained.has(at))
  })
}
