// Puts the passes over a recording together.
import ./belief
import ./doubles
import ./findings { Finding }
import ./gestures { Gestures }
import ./profile { Profile }
import ./recording { Event }
import ./shortcuts { Verdict }

pub data Analysis {
  events: List<Event>,
  rebuilt: Gestures,
  verdicts: List<Verdict>,  // one for each shortcut that the app fired
  findings: List<Finding>,  // in the order of the recording
}

pub fn analyze(take events: List<Event>, habits: Profile) -> Analysis {
  rebuilt = gestures.rebuild(events, habits)
  verdicts = shortcuts.judge_all(rebuilt)
  var found = belief.findings_of(events, rebuilt, habits) + shortcuts.findings_of(rebuilt, verdicts)
  found += doubles.findings_of(rebuilt, habits)
  found.sort_by_int(finding => finding.at)
  Analysis { events, rebuilt, verdicts, findings: found }
}

// An undecided finding isn't held against the app.
pub fn Analysis.divergence_count(self) -> Int {
  @findings.count(finding => finding.certainty != :undecided)
}
