import ./bill { Bill }

// The weapon in beat 5 was a pan. The bystander said that it was a fish, and that a boot was thrown
// in beat 6.
const weapon = Question {
  beat: 5,
  role: :prop,
  truth: :prop(:pan),
  choices: [:prop(:pan), :prop(:fish), :prop(:boot), :prop(:broom)],
}

const gossip: List<Remark> = [
  Remark { beat: 4 },
  Remark { beat: 5, twist: Twist { role: :prop, detail: :prop(:fish) } },
  Remark { beat: 6, twist: Twist { role: :prop, detail: :prop(:boot) } },
]

expect judge(gossip, weapon, :prop(:pan)) == :correct
expect judge(gossip, weapon, :prop(:fish)) == :planted
expect judge(gossip, weapon, :prop(:broom)) == :lapse
expect judge([], weapon, :prop(:fish)) == :lapse

test "a false detail from another moment doesn't make an error planted" {
  expect judge(gossip, weapon, :prop(:boot)) == :lapse
}

test "a witness who believes every word has only planted errors" (
  bill: Bill,
  case_number: Int,
  source: Source,
) {
  inquiry = Inquiry(bill, case_number)
  answers = inquiry.questions.map(asked => {
    Answer { choice: inquiry.remark_on(asked.beat)?.twist?.detail else asked.truth, source }
  })

  planted = bill.group_size
  planted_and_seen = if source == :seen { planted } else { 0 }
  expect tally(examine(inquiry, answers))
    == Tally { correct: 2 * planted, lapses: 0, planted, planted_and_seen }
}
