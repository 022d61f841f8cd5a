import ./findings { covers }
import ./jumble { Jumble }
import ./samples

// The line and the topic of each finding that's reported, if the test begins at 100 ms.
fn reported(script: Str) -> Text {
  habits = samples.with_us_layout()
  analyzed = leave_out(analysis.analyze(samples.events(script, habits), habits), 100)
  analyzed.findings.map(it => "{it.at + 1} {it.topic.name}").join("; ")
}

const us = "0 layout us; 0 capslock off"
const stuck_ctrl = "0 app holds Ctrl"
const missed_ctrl = "0 down LeftCtrl; 0 app holds none"

// A finding goes by the line that it's listed under.
test reported {
  `0 down A; 1 app text "a"; 99 app text "a"`                              => ""
  `0 down A; 1 app text "a"; 100 app text "a"`                             => "3 doubled_character"
  `0 down A; 1 app text "a"; 2 app text "a"; 100 app text "a"`             => ""
  "99 app shortcut S; 100 app shortcut S; 100 app shortcut A"              => "2 unprompted_shortcut; 3 unprompted_shortcut"
  "0 down LeftAlt; 1 blur; 100 focus held=none"                            => "3 stuck_modifier"

  "{stuck_ctrl}; 100 down S; 101 app holds Ctrl+S"                         => ""
  "{stuck_ctrl}; 1 down S; 99 app shortcut Ctrl+S; 100 down A"             => ""
  "0 focus; {stuck_ctrl}; 100 down S; 101 app shortcut Ctrl+S"             => ""
  `0 compose commit "é"; 1 app text "é"; 2 app text "é"; 100 app text " "` => ""
}

// One from the setup stays just if I wouldn't otherwise be told what went wrong in the test.
test reported {
  "{stuck_ctrl}; 100 down S; 101 app shortcut Ctrl+S"                 => "1 stuck_modifier"
  "{missed_ctrl}; 100 down S; 101 app shortcut S"                     => "2 missed_modifier"
  "99 down S; 100 app shortcut Ctrl+S"                                => "1 stuck_modifier"
  us + `; 0 app holds Shift; 100 down A; 101 app text "A"`            => "3 stuck_modifier"
  `0 compose start; 1 down E; 2 app text "ni"; 100 down Enter; 101 compose commit "你"; 102 app text "你你"` => "3 doubled_character"

  "{stuck_ctrl}; 100 down S; 101 app shortcut Ctrl+Alt+S"             => "1 stuck_modifier; 2 stuck_modifier"
  "{missed_ctrl}; 100 down S; 101 app shortcut Alt+S"                 => "3 stuck_modifier"
  "{missed_ctrl}; 1 down S; 2 app shortcut S; 100 app shortcut S"     => "5 doubled_shortcut"
  us + `; 0 app holds Shift; 100 down S; 101 app text "§"`            => "4 stuck_modifier"
  "{missed_ctrl}; 100 down S; 101 app shortcut S; 102 app shortcut A" => "2 missed_modifier; 5 unprompted_shortcut"
}

// Tries a drawn recording with its test beginning at each of the app's shortcuts and texts.
fn for_each_start(drawn: Jumble, check: fn(Analysis, Analysis)) {
  whole =
    drawn.case([:layout, :caps_lock_off, :either_up, :s_down, :s_down, :typed, :save]).analyzed()
  answers = whole.events.filter(it => it.action is :app_shortcut(_) | :app_text(_))
  for start in Set.of(answers.map(it => it.time)) { check(whole, leave_out(whole, start)) }
}

test "a finding that begins in the test is never hidden, and none is changed" (drawn: Jumble) {
  for_each_start(drawn, (whole, analyzed) => {
    expect analyzed.findings.all(it => whole.findings.has(it))
    expect analyzed.findings.filter(it => analyzed.is_in_test(it.at))
      == whole.findings.filter(it => whole.events[it.at].time >= analyzed.test_start)
  })
}

// This goes by what the finding shows a tester, and not by its `kept_for`.
fn blames_modifier_at(finding: Finding, press: At) -> Bool {
  finding.certainty == :shown
    and finding.topic is :stuck_modifier | :missed_modifier
    and covers(finding, press)
}

test "each wrong shortcut and character in the test still has its divergence" (drawn: Jumble) {
  for_each_start(drawn, (whole, analyzed) => {
    for index, firing in whole.rebuilt.firings {
      if not analyzed.is_in_test(firing.at) { continue }
      match whole.verdicts[index] {
        :correct | :on_repeat | :unverified => {}
        :mid_composition | :unprompted | :doubled =>
          expect analyzed.findings.any(it => it.at == firing.at)
        :wrong_modifiers => {
          press = whole.rebuilt.strokes[firing.stroke else panic("the verdict needs a stroke")].at
          expect analyzed.findings.any(it => blames_modifier_at(it, press))
        }
      }
    }

    for index, character in whole.characters {
      if character.verdict == :wrong and analyzed.is_in_test(character.typing.at) {
        expect analyzed.findings.any(it => blames_modifier_at(it, whole.rebuilt.strokes[index].at))
      }
    }
  })
}

test "a modifier's finding only stays for an answer in the test that's wrong" (drawn: Jumble) {
  for_each_start(drawn, (whole, analyzed) => {
    var wrong = whole.characters.values().filter(it => it.verdict == :wrong).map(it => it.typing.at)
    for index, firing in whole.rebuilt.firings {
      if whole.verdicts[index] is not :correct | :on_repeat | :unverified { wrong.push(firing.at) }
    }

    for finding in analyzed.findings {
      if analyzed.is_in_test(finding.at) or finding.topic == :doubled_character { continue }
      expect finding.certainty == :shown
      expect finding.kept_for.any(at => analyzed.is_in_test(at) and wrong.has(at))
    }
  })
}

// Each finding's topic, and the lines that `--from` may keep it for.
fn kept_for(script: Str) -> Text {
  habits = samples.with_us_layout()
  found = analysis.analyze(samples.events(script, habits), habits).findings
  found.map(it => "{it.topic.name} {it.kept_for.map(at => at + 1)}").join("; ")
}

const save = "9 down S; 9 app shortcut Ctrl+S"
const accent = `0 compose commit "é"; 0 app text "é"`

test kept_for {
  "{save}; {save}"                                        => "stuck_modifier [2, 4]"
  "0 focus; {save}"                                       => "stuck_modifier []"
  "0 app holds Ctrl"                                      => "stuck_modifier []"
  "0 down LeftCtrl; 1 down S; 1 app shortcut S"           => "missed_modifier [3]"
  `0 layout us; 0 capslock off; 1 down A; 1 app text "A"` => "stuck_modifier [4]"
  "0 down LeftCtrl; {save}; 9 app shortcut Ctrl+S"        => "doubled_shortcut [4]"
  "0 app shortcut S"                                      => "unprompted_shortcut [1]"
  "0 compose start; 1 app shortcut S"                     => "mid_composition [2]"

  `0 down A; 1 app text "a"; 1 app text "a"`              => "doubled_character []"
  accent + `; 0 app text "!"`                             => "doubled_character []"
  accent + `; 0 app text "é"; 0 app text "!"`             => "doubled_character [3]"
  accent + `; 0 app text "é"; 0 app text "é"`             => "doubled_character [4]"
  accent + `; 0 app text "e"; 0 app text "\u0301"`        => "doubled_character [4]"
  `0 compose commit "\u0301e"; 0 app text "\u0301e\u0301e"` => "doubled_character [2]"
  `0 compose commit ""; 0 app text "e"`                   => "doubled_character []"
}
