import ./case { Case }

// The weapon in beat 5 was a pan. The bystander said that it was a fish, and that a boot was thrown
// in beat 6.
const weapon = Question {
  beat: 5,
  role: :prop,
  truth: :prop(:pan),
  choices: [:prop(:pan), :prop(:fish), :prop(:boot), :prop(:broom)],
}

const gossip: List<Remark> = [
  Remark { beat: 4 },
  Remark { beat: 5, twist: Twist { role: :prop, detail: :prop(:fish) } },
  Remark { beat: 6, twist: Twist { role: :prop, detail: :prop(:boot) } },
]

fn swear_to(retelling: [Remark], question: Question, choice: Detail) -> Verdict {
  judge(:seen, landing_of(retelling, question, choice))
}

expect swear_to(gossip, weapon, :prop(:pan)) == :correct
expect swear_to(gossip, weapon, :prop(:fish)) == :planted
expect swear_to(gossip, weapon, :prop(:broom)) == :lapse
expect swear_to([], weapon, :prop(:fish)) == :lapse

test "a false detail from another moment doesn't make an error planted" {
  expect swear_to(gossip, weapon, :prop(:boot)) == :lapse
}

test "a witness who believes every word has only planted errors, unless they're guessing" (
  case: Case,
  source: Source,
) {
  inquiry = Inquiry(case)
  answers = inquiry.questions.map(asked => {
    Answer { choice: inquiry.remark_on(asked.beat)?.twist?.detail else asked.truth, source }
  })

  planted = case.bill.group_size
  expected = match source {
    :seen => Tally { correct: 2 * planted, planted, planted_and_seen: planted }
    :heard => Tally { correct: 2 * planted, planted }
    :guessed => Tally { guesses: 3 * planted, guesses_on_her_version: planted }
  }

  expect tally(examine(inquiry, answers)) == expected
}
