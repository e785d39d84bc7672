// Judges a witness's answers, and counts planted memories apart from ordinary lapses and guesses.
import ./directions { plays_role }
import ./inquiry { Inquiry, is_cut_from }
import ./question { Question }
import ./retelling { Remark, Treatment, Twist, is_her_version, is_invented_prop, was_suggested }
import ./troupe { Detail }

// How the witness says that they know.
pub type Source = seen | heard | guessed

pub data Answer { choice: Detail, source: Source }

// What a pick matches, whether it was sworn to or guessed.
pub type Landing = truth | her_version | elsewhere

pub type Verdict = correct | lapse | planted | guess

pub data Finding {
  question: Question,
  answer: Answer,
  treatment: Treatment,
  landing: Landing,
  verdict: Verdict,
}

fn landing_of(retelling: [Remark], question: Question, choice: Detail) -> Landing {
  claim (result == :truth) == (choice == question.truth)
  claim (result == :her_version)
    == (choice != question.truth and was_suggested(retelling, question, choice))

  if choice == question.truth { return :truth }
  if is_her_version(retelling, question, choice) { :her_version } else { :elsewhere }
}

table judge(source: Source, landing: Landing) -> Verdict {
  :guessed | _            => :guess
  _        | :truth       => :correct
  _        | :her_version => :planted
  _        | :elsewhere   => :lapse
}

// Pairs each answer with its question, in order.
pub fn examine(inquiry: Inquiry, answers: [Answer]) -> List<Finding> {
  require answers.size <= inquiry.questions.size
  claim result.size == answers.size
  claim every i, finding in result {
    identical(finding.question, inquiry.questions[i]) and finding.answer == answers[i]
  }

  // An answer is a guess exactly when the witness said so, whatever they picked.
  claim every finding in result {
    (finding.verdict == :guess) == (finding.answer.source == :guessed)
  }

  claim every finding in result {
    is_hers = was_suggested(inquiry.retelling, finding.question, finding.answer.choice)
    (finding.landing == :her_version) == is_hers
      and (finding.verdict == :planted) == (is_hers and finding.answer.source != :guessed)
  }

  // A witness is told that they're right exactly when they swear to what happened in the play.
  claim every finding in result {
    event = inquiry.play.beats[finding.question.beat].event
    is_true = plays_role(finding.answer.choice, finding.question.role, event)
    (finding.landing == :truth) == is_true
      and (finding.verdict == :correct) == (is_true and finding.answer.source != :guessed)
  }

  // She's never blamed for an error unless the remark that the replay quotes has that error in it.
  claim every finding in result {
    if finding.landing == :her_version {
      finding.treatment == :changed
        and inquiry.remark_on(finding.question.beat)?.twist
          == Twist { role: finding.question.role, detail: finding.answer.choice }
    }
  }

  // The witness is never blamed for picking a prop that came from her.
  claim every finding in result {
    choice = finding.answer.choice
    if finding.question.choices.has(choice) and is_invented_prop(inquiry.retelling, choice) {
      finding.landing == :her_version
    }
  }

  // What she's said to have changed or left out, she really did.
  claim every finding in result {
    (finding.treatment == :changed)
      == any detail: Detail { was_suggested(inquiry.retelling, finding.question, detail) }
  }

  claim every finding in result {
    (finding.treatment == :left_out)
      == every remark in inquiry.retelling { remark.beat != finding.question.beat }
  }

  var findings = List<Finding>()
  for i, answer in answers {
    question = inquiry.questions[i]
    treatment = inquiry.treatment_of(question)

    // Naming the detail that she suggested saves the prover a long search for it.
    prove if inquiry.remark_on(question.beat)?.twist is some(twist) {
      was_suggested(inquiry.retelling, question, twist.detail)
    }

    prove (treatment == :changed)
      == any detail: Detail { was_suggested(inquiry.retelling, question, detail) }

    landing = landing_of(inquiry.retelling, question, answer.choice)
    verdict = judge(answer.source, landing)
    findings.push(Finding { question, answer, treatment, landing, verdict })
  }

  findings
}

// A witness who left early is never told that they took, or saw through, a lie that they didn't
// hear. Nor are they blamed for one that they did.
pub proof fn only_what_was_heard_counts(
  short: Inquiry,
  whole: Inquiry,
  heard: Int,
  answers: [Answer],
) {
  require 0 <= heard <= whole.retelling.size and is_cut_from(short, whole, heard)
  require answers.size <= short.questions.size

  spec told = whole.retelling[..heard]
  claim every finding in examine(short, answers) {
    (finding.landing == :her_version)
        == was_suggested(told, finding.question, finding.answer.choice)
      and (finding.treatment == :changed)
        == any detail: Detail { was_suggested(told, finding.question, detail) }
  }
}

pub data Tally {
  correct: Int = 0,
  lapses: Int = 0,
  planted: Int = 0,
  guesses: Int = 0,
  // The planted memories that the witness says they saw.
  planted_and_seen: Int = 0,
  guesses_on_her_version: Int = 0,
}

pub fn tally(findings: [Finding]) -> Tally {
  // Every answer is counted once, so no lapse is blamed on the bystander as well.
  claim result.correct + result.lapses + result.planted + result.guesses == findings.size
  claim result.planted == findings.count(finding => finding.verdict == :planted)
  claim result.lapses == findings.count(finding => finding.verdict == :lapse)
  claim result.guesses == findings.count(finding => finding.verdict == :guess)
  claim result.planted_and_seen
    == findings.count(finding => finding.verdict == :planted and finding.answer.source == :seen)
  claim result.guesses_on_her_version
    == findings.count(finding => finding.verdict == :guess and finding.landing == :her_version)

  var counts = Tally {}
  for finding in findings {
    match finding.verdict {
      :correct => counts.correct += 1
      :lapse => counts.lapses += 1
      :planted => {
        counts.planted += 1
        if finding.answer.source == :seen { counts.planted_and_seen += 1 }
      }
      :guess => {
        counts.guesses += 1
        if finding.landing == :her_version { counts.guesses_on_her_version += 1 }
      }
    }
  }

  counts
}
