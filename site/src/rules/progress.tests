import ./casebook { Casebook }
import ./verdict { examine, tally }
import ./viewings { Viewings }

test "a witness can get through any case, one phase at a time" (viewing: Viewing) {
  var progress = Progress(viewing.case)
  inquiry = Inquiry(viewing.case)
  expect progress.inquiry == inquiry
  progress.raise_curtain(viewing)
  progress.lower_curtain()

  // She has a greeting and a goodbye, as well as her pairs of remarks.
  for _ in 0..inquiry.retelling.size.ceil_div(2) + 2 {
    expect progress.phase == :gossip
    progress.reply()
  }

  for question in inquiry.questions {
    expect progress.phase == :interview
    progress.testify(Answer { choice: question.truth, source: :seen })
  }

  expect progress.phase == :report and progress.viewing == viewing
}

// She's left after this many replies, or just before her goodbye if that comes first.
fn leave_early(case: Case, replies: Int) -> Progress {
  var progress = Progress(case)
  progress.raise_curtain(Viewing(case, Viewings(), Casebook()))
  progress.lower_curtain()
  for _ in 0..min(replies, progress.inquiry.retelling.size.ceil_div(2)) { progress.reply() }
  progress.make_excuses()
  progress
}

test "of all the lies that she had ready, only those that she told are planted" (case: Case) {
  whole = Inquiry(case)
  for replies in 0..=whole.retelling.size.ceil_div(2) {
    var progress = leave_early(case, replies)
    for asked in whole.questions {
      expect progress.phase == :interview
      choice = whole.remark_on(asked.beat)?.twist?.detail else asked.truth
      progress.testify(Answer { choice, source: :seen })
    }

    var told = 0
    for i, remark in whole.retelling {
      if i / 2 < replies and remark.twist is not none { told += 1 }
    }

    counts = tally(examine(progress.inquiry, progress.answers))
    expect progress.phase == :report
    expect counts.planted == told and counts.lapses == case.bill.group_size - told
  }
}

test "leaving after her last remark changes nothing in the case" (case: Case) {
  expect leave_early(case, 99).inquiry == Inquiry(case)
}

// At matinée 122 she invents a lollipop after one reply, and again after three. The second time is
// for the third question.
test "a prop that she invents twice leaves its second line-up only if she's stopped in between" {
  whole = Inquiry(Case(:matinee, 122)).questions
  replies = each(0..=5)
  for i, asked in leave_early(Case(:matinee, 122), replies).inquiry.questions {
    if i == 2 and replies is 1 | 2 {
      expect asked.choices[..3] == whole[i].choices[..3] and Set.of(asked.choices).size == 4
      expect whole[i].choices[3] == :prop(:lollipop) and asked.choices[3] != :prop(:lollipop)
    } else {
      expect asked == whole[i]
    }
  }
}
