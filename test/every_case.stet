// Generates every case that a player can be given, which the tests only sample. The proofs cover
// calls that return, so they wouldn't notice a plot that gets stuck.
import ../site/src/rules/bill { Bill }
import ../site/src/rules/case { Case, last_case_number }
import ../site/src/rules/inquiry { Inquiry }
import ../site/src/rules/retelling { Treatment }

fn has_full_lineups(inquiry: Inquiry) -> Bool {
  inquiry.questions.all(
    asked => Set.of(asked.choices).size == (if asked.role == :crate { 3 } else { 4 })
  )
}

// Whether the line-ups can be filled depends only on which props she has invented so far, so she's
// stopped after each.
fn can_be_cut_short(inquiry: Inquiry) -> Bool {
  for i, remark in inquiry.retelling {
    if remark.twist?.role == :prop and not has_full_lineups(inquiry.cut_short(i + 1)) {
      return false
    }
  }

  true
}

fn is_complete(inquiry: Inquiry, bill: Bill) -> Bool {
  inquiry.play.beats.any(beat => not beat.is_lit and beat.event.transfer() is not none)
    and inquiry.play.stage().place_of(:sausages) == :crocodile
    and has_full_lineups(inquiry)
    and can_be_cut_short(inquiry)
    and Treatment.all.all(treatment => {
      inquiry.questions.count(asked => inquiry.treatment_of(asked) == treatment) == bill.group_size
    })
}

fn main() -> u8 {
  for bill in Bill.all {
    for case_number in 1..=last_case_number {
      if not is_complete(Inquiry(Case(bill, case_number)), bill) {
        Log.line("{bill.title}: case {case_number} is incomplete.")
        return 1
      }
    }

    Console.print("{bill.title}: all {last_case_number} cases are complete.")
  }

  0
}
