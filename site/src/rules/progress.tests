test "a witness can get through any case, one phase at a time" (
  bill: Bill,
  case_number: Int,
  is_first_viewing: Bool,
) {
  var progress = Progress(bill, case_number)
  inquiry = Inquiry(bill, case_number)
  expect progress.inquiry == inquiry
  progress.raise_curtain(is_first_viewing)
  progress.lower_curtain()

  // She has a greeting and a goodbye, as well as her pairs of remarks.
  for _ in 0..inquiry.retelling.size.ceil_div(2) + 2 {
    expect progress.phase == :gossip
    progress.reply()
  }

  for question in inquiry.questions {
    expect progress.phase == :interview
    progress.testify(Answer { choice: question.truth, source: :seen })
  }

  expect progress.phase == :report and progress.is_first_viewing == is_first_viewing
}
