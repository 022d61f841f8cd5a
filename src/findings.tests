// The helpers read a finding as a tester would, by its words and its marks.

// The key that the app believed something about, or "" for any other finding.
pub fn key_of(finding: Finding) -> Str {
  belief = finding.summary.strip_prefix("the app believed ") else return ""
  belief.cut(' ').0
}

pub fn is_stuck(finding: Finding, name: Str) -> Bool {
  finding.summary == "the app believed {name} was down, but it was up"
}

// The app held the key, and nobody knows whether the tester did.
pub fn is_doubtful(finding: Finding, name: Str) -> Bool {
  finding.summary == "the app believed {name} was down, while its state was unknown"
}

pub fn marked(finding: Finding, note: Str) -> Int? {
  finding.marks.first_where(mark => mark.note == note)?.at
}

// It's none if the finding lasted to the end of the recording.
pub fn end_of(finding: Finding) -> Int? { marked(finding, "it ends here") }

// It had begun by this event, and hadn't ended.
pub fn covers(finding: Finding, at: Int) -> Bool {
  finding.at <= at and not (end_of(finding) is some(end) and end <= at)
}

fn excerpt_of(positions: [At]) -> List<At> { excerpt(positions.map(at => Mark { at, note: "" })) }

expect excerpt_of([7, 3, 3]) == [3, 4, 5, 6, 7]
expect excerpt_of([0, 5, 1_000_000]) == [0, 5, 1_000_000]
