import ../rules/case { Case }
import ../rules/inquiry { Inquiry }
import ./frame { as_seen }

test "any answer can be restaged, and lands just where the truth was" (case: Case) {
  inquiry = Inquiry(case)
  for question in inquiry.questions {
    t = freeze_time(inquiry.play.beats[question.beat].event, question.role)
    real = as_seen(inquiry.play, question.beat, t)
    expect locate(real, question.truth) is not none
    for choice in question.choices {
      remembered = restage(real, question.truth, choice)
      expect locate(remembered, choice) == locate(real, question.truth)
      expect (remembered == real) == (choice == question.truth)
    }
  }
}
