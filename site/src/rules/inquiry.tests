import ./bill { Bill }

test "a third of the questions are changed, a third repeated and a third left out" (case: Case) {
  inquiry = Inquiry(case)
  expect inquiry.questions.size == case.bill.question_count()
  for treatment in Treatment.all {
    expect inquiry.questions.count(asked => inquiry.treatment_of(asked) == treatment)
      == case.bill.group_size
  }

  // So every false detail gets its question.
  expect inquiry.retelling.count(remark => remark.twist is not none) == case.bill.group_size
}

test "the questions follow the play, and offer no choice twice" (case: Case) {
  questions = Inquiry(case).questions
  for i in 1..questions.size { expect questions[i - 1].beat < questions[i].beat }
  for asked in questions {
    expect asked.choices.size == (if asked.role == :crate { 3 } else { 4 })
    expect Set.of(asked.choices).size == asked.choices.size
  }
}

test "the true answer is as likely to be in one position as another" {
  var counts = [0; 4]
  for case_number in 0..100 {
    for asked in Inquiry(Case(:matinee, case_number)).questions {
      if asked.choices.size == 4 and asked.choices.find(asked.truth) is some(at) { counts[at] += 1 }
    }
  }

  expect counts.all(count => 110 <= count <= 175)
}

test "she changes, repeats and leaves out the theft about equally often" {
  set_time_limit(120s)
  bill = each(Bill.all)
  var counts = [0; 3]
  for case_number in 1..=600 {
    inquiry = Inquiry(Case(bill, case_number))
    for asked in inquiry.questions {
      if inquiry.play.beats[asked.beat].event is :steal(_, _) {
        counts[Int(inquiry.treatment_of(asked))] += 1
      }
    }
  }

  // That's three standard deviations on each side of 200.
  expect counts.sum() == 600 and counts.all(count => 165 <= count <= 235)
}
