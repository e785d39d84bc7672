// Judges a witness's answers, and counts planted memories apart from ordinary lapses.
import ./directions { plays_role }
import ./inquiry { Inquiry, Treatment }
import ./question { Question }
import ./retelling { Remark, Twist, is_invented_prop, was_suggested }
import ./troupe { Detail }

// How the witness says that they know.
pub type Source = seen | heard

pub data Answer { choice: Detail, source: Source }

pub type Verdict = correct | lapse | planted

pub data Finding { question: Question, answer: Answer, treatment: Treatment, verdict: Verdict }

fn judge(retelling: [Remark], question: Question, choice: Detail) -> Verdict {
  claim (result == :correct) == (choice == question.truth)
  claim (result == :planted)
    == (choice != question.truth and was_suggested(retelling, question, choice))

  if choice == question.truth { return :correct }
  echo = Remark { beat: question.beat, twist: Twist { role: question.role, detail: choice } }
  if retelling.has(echo) { :planted } else { :lapse }
}

// Pairs each answer with its question, in order.
pub fn examine(inquiry: Inquiry, answers: [Answer]) -> List<Finding> {
  require answers.size <= inquiry.questions.size
  claim result.size == answers.size
  claim every i, finding in result {
    identical(finding.question, inquiry.questions[i]) and finding.answer == answers[i]
  }

  claim every finding in result {
    (finding.verdict == :planted)
      == was_suggested(inquiry.retelling, finding.question, finding.answer.choice)
  }

  // A witness is told that they're right exactly when they say what happened in the play.
  claim every finding in result {
    event = inquiry.play.beats[finding.question.beat].event
    (finding.verdict == :correct) == plays_role(finding.answer.choice, finding.question.role, event)
  }

  // She's never blamed for an error unless the remark that the replay quotes has that error in it.
  claim every finding in result {
    if finding.verdict == :planted {
      finding.treatment == :changed
        and inquiry.remark_on(finding.question.beat)?.twist
          == Twist { role: finding.question.role, detail: finding.answer.choice }
    }
  }

  // The witness is never blamed for picking a prop that came from her.
  claim every finding in result {
    choice = finding.answer.choice
    if finding.question.choices.has(choice) and is_invented_prop(inquiry.retelling, choice) {
      finding.verdict == :planted
    }
  }

  // What she's said to have changed or left out, she really did.
  claim every finding in result {
    (finding.treatment == :changed)
      == any detail: Detail { was_suggested(inquiry.retelling, finding.question, detail) }
  }

  claim every finding in result {
    (finding.treatment == :left_out)
      == every remark in inquiry.retelling { remark.beat != finding.question.beat }
  }

  var findings = List<Finding>()
  for i, answer in answers {
    question = inquiry.questions[i]
    verdict = judge(inquiry.retelling, question, answer.choice)
    findings.push(Finding { question, answer, treatment: inquiry.treatment_of(question), verdict })
  }

  findings
}

// `planted_and_seen` counts the planted memories that the witness says they saw.
pub data Tally { correct: Int, lapses: Int, planted: Int, planted_and_seen: Int }

pub fn tally(findings: [Finding]) -> Tally {
  // Every answer is counted once, so no lapse is blamed on the bystander as well.
  claim result.correct + result.lapses + result.planted == findings.size
  claim result.planted == findings.count(finding => finding.verdict == :planted)
  claim result.lapses == findings.count(finding => finding.verdict == :lapse)
  claim result.planted_and_seen
    == findings.count(finding => finding.verdict == :planted and finding.answer.source == :seen)

  var counts = Tally { correct: 0, lapses: 0, planted: 0, planted_and_seen: 0 }
  for finding in findings {
    match finding.verdict {
      :correct => counts.correct += 1
      :lapse => counts.lapses += 1
      :planted => {
        counts.planted += 1
        if finding.answer.source == :seen { counts.planted_and_seen += 1 }
      }
    }
  }

  counts
}
