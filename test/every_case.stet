// Generates every case that a player can be given, which the tests only sample. The proofs cover
// calls that return, so they wouldn't notice a plot that gets stuck.
import ../site/src/rules/bill { Bill }
import ../site/src/rules/inquiry { Inquiry, Treatment, last_case_number }

fn is_complete(inquiry: Inquiry, bill: Bill) -> Bool {
  inquiry.play.beats.any(beat => not beat.is_lit and beat.event.transfer() is not none)
    and inquiry.play.stage().place_of(:sausages) == :crocodile
    and inquiry.questions.all(
      asked => Set.of(asked.choices).size == (if asked.role == :crate { 3 } else { 4 })
    )
    and Treatment.all.all(treatment => {
      inquiry.questions.count(asked => inquiry.treatment_of(asked) == treatment) == bill.group_size
    })
}

fn main() -> u8 {
  for bill in Bill.all {
    for case_number in 1..=last_case_number {
      if not is_complete(Inquiry(bill, case_number), bill) {
        Log.line("{bill.title}: case {case_number} is incomplete.")
        return 1
      }
    }

    Console.print("{bill.title}: all {last_case_number} cases are complete.")
  }

  0
}
