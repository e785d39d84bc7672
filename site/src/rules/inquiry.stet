// All that a case holds: the play, the bystander's retelling of it, and the constable's questions.
import random
import ./case { Case }
import ./lineups { has_no_stray_invention, mend_lineups }
import ./play { Play }
import ./playwright
import ./question { Question, asks_for_thief, asks_in_order, choose_questions, is_fair }
import ./retelling {
  Remark, Treatment, is_followed_up, is_invented_prop, is_sound, retell, tells_in_order,
  was_suggested,
}

part excuses, fairness

pub type Inquiry {
  pub readonly play: Play,
  pub readonly retelling: List<Remark>,
  pub readonly questions: List<Question>,
}
  // He asks only about what could be seen, she speaks only of that, and both go in order.
  claim every question in @questions { is_fair(@play, question) }
  claim every remark in @retelling { is_sound(@play, remark) }
  claim asks_in_order(@questions) and tells_in_order(@retelling)
  // Each of her lies is offered as an answer, and a prop that she invented is offered nowhere else.
  claim every remark in @retelling { is_followed_up(remark, @questions) }
  claim every question in @questions { has_no_stray_invention(question, @retelling) }
  // He always asks who stole the sausages.
  claim @questions.count(question => asks_for_thief(@play, question)) == 1

// The same case always gives the same inquiry.
pub fn Inquiry.new(case: Case) -> Inquiry {
  bill = case.bill
  var rng = random.stream(case.number, Int(bill))
  play = playwright.write(bill, edit rng)
  drafts = choose_questions(play, bill.question_count(), edit rng)
  var treatments = Treatment.all.flat_map(treatment => List.filled(bill.group_size, treatment))
  rng.shuffle(edit treatments)
  retelling = retell(play, drafts, treatments, edit rng)

  // She takes her lies from the line-ups, so those can only be finished after her story.
  questions = mend_lineups(play, drafts, retelling, edit rng)
  Inquiry { play, retelling, questions }
}

pub fn Inquiry.remark_on(self, beat: Int) -> Remark? {
  claim every remark: Remark {
    (result == remark) == (@retelling.has(remark) and remark.beat == beat)
  }

  @retelling.first_where(remark => remark.beat == beat)
}

pub fn Inquiry.treatment_of(self, question: Question) -> Treatment {
  remark = @remark_on(question.beat) else return :left_out
  if remark.twist is none { :repeated } else { :changed }
}
