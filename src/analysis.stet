// Puts the passes over a recording together.
import ./findings { Finding }
import ./gestures { Gestures }
import ./profile { Profile }
import ./recording { Event }
import ./shortcuts { Verdict }

pub data Analysis {
  events: List<Event>,
  rebuilt: Gestures,
  verdicts: List<Verdict>,  // one for each shortcut that the app fired
  findings: List<Finding>,  // in the order of the recording
}

pub fn analyze(take events: List<Event>, habits: Profile) -> Analysis {
  rebuilt = gestures.rebuild(events, habits)
  verdicts = shortcuts.judge_all(rebuilt)
  var found = shortcuts.findings_of(rebuilt, verdicts)
  found.sort_by_int(finding => finding.at)
  Analysis { events, rebuilt, verdicts, findings: found }
}
