// One whole case: the play, the bystander's retelling of it, and the constable's questions.
import random { Rng }
import ./case { Case }
import ./play { Play, is_lit_theft }
import ./playwright
import ./question { Question, is_fair, pose }
import ./retelling { Remark, Twist, is_invented_prop, is_sound, mislead, was_suggested }
import ./stage { Stage }
import ./troupe { Detail, Prop }

// What the bystander did with a detail that the constable asks about.
pub type Treatment = changed | repeated | left_out

pub type Inquiry {
  pub readonly play: Play,
  pub readonly retelling: List<Remark>,
  pub readonly questions: List<Question>,
}
  claim every question in @questions { is_fair(@play, question) }
  claim every remark in @retelling { is_sound(@play, remark) }
  claim asks_in_order(@questions) and tells_in_order(@retelling)
  claim every remark in @retelling { is_followed_up(remark, @questions) }
  claim every question in @questions { has_no_stray_invention(question, @retelling) }
  claim @questions.count(question => asks_for_thief(@play, question)) == 1

// These two also say that no moment is asked about, or told, twice.
spec fn asks_in_order(questions: [Question]) -> Bool {
  every later in 0..questions.size {
    every earlier in 0..later { questions[earlier].beat < questions[later].beat }
  }
}

spec fn tells_in_order(remarks: [Remark]) -> Bool {
  every later in 0..remarks.size {
    every earlier in 0..later { remarks[earlier].beat < remarks[later].beat }
  }
}

// If she changes a detail, the constable asks about that very detail, and offers her version of it.
spec fn is_followed_up(remark: Remark, questions: [Question]) -> Bool {
  twist = remark.twist else return true
  any question in questions {
    question.beat == remark.beat
      and question.role == twist.role
      and question.choices.has(twist.detail)
  }
}

// A prop that she invented is offered only for the part that she gave it.
spec fn has_no_stray_invention(question: Question, retelling: [Remark]) -> Bool {
  every choice in question.choices {
    if is_invented_prop(retelling, choice) { was_suggested(retelling, question, choice) }
  }
}

spec fn asks_for_thief(play: Play, question: Question) -> Bool {
  play.beats.get(question.beat)?.event is some(:steal(_, _)) and question.role == :actor
}

// The same case always gives the same inquiry.
pub fn Inquiry.new(case: Case) -> Inquiry {
  bill = case.bill
  var rng = random.stream(case.number, Int(bill))
  play = playwright.write(bill, edit rng)
  drafts = choose_questions(play, bill.question_count(), edit rng)
  var treatments = Treatment.all.flat_map(treatment => List.filled(bill.group_size, treatment))
  rng.shuffle(edit treatments)
  retelling = retell(play, drafts, treatments, edit rng)

  // She takes her lies from the line-ups, so those can only be finished after her story.
  var questions = List<Question>()
  for draft in drafts {
    questions.push(without_stray_inventions(play, draft, retelling, edit rng))
  }

  Inquiry { play, retelling, questions }
}

// The case for a witness who left after this many remarks. What she never said is no part of it,
// so it can't be judged to have planted anything.
pub fn Inquiry.cut_short(self, remark_count: Int) -> Inquiry {
  require 0 <= remark_count <= @retelling.size
  claim is_cut_from(result, self, remark_count)

  retelling = @retelling[..remark_count]
  var rng = random.new(remark_count)
  var questions = List<Question>()
  for question in @questions {
    questions.push(without_stray_inventions(@play, question, retelling, edit rng))
  }

  Inquiry { play: copy @play, retelling, questions }
}

// Her story stops early, but the play and the questions are the same. So is every choice, apart
// from a prop that she has invented once, and hadn't yet invented again for this question.
pub spec fn is_cut_from(short: Inquiry, whole: Inquiry, remark_count: Int) -> Bool {
  identical(short.play, whole.play)
    and short.retelling == whole.retelling[..remark_count]
    and short.questions.size == whole.questions.size
    and every number, question in whole.questions {
      asked = short.questions[number]
      identical(asked, Question { ..question, choices: asked.choices })
        and asked.choices.size == question.choices.size
        and every i, choice in question.choices {
          if asked.choices[i] != choice {
            is_invented_prop(short.retelling, choice)
              and was_suggested(whole.retelling, question, choice)
              and not was_suggested(short.retelling, question, choice)
          }
        }
    }
}

pub fn Inquiry.remark_on(self, beat: Int) -> Remark? {
  claim every remark: Remark {
    (result == remark) == (@retelling.has(remark) and remark.beat == beat)
  }

  @retelling.first_where(remark => remark.beat == beat)
}

pub fn Inquiry.treatment_of(self, question: Question) -> Treatment {
  remark = @remark_on(question.beat) else return :left_out
  if remark.twist is none { :repeated } else { :changed }
}

// A witness is never asked to name a puppet who was offstage or shut in a box at the time, or a
// prop that was still in the wings.
pub proof fn answers_were_on_stage(inquiry: Inquiry, number: Int) {
  require 0 <= number < inquiry.questions.size

  spec question = inquiry.questions[number]
  spec beat = inquiry.play.beats[question.beat]
  claim if question.truth is :puppet(puppet) {
    beat.before.shows(puppet) or beat.after.shows(puppet)
  }

  claim if question.truth is :prop(prop) { beat.after.place_of(prop) != :wings }

  // Nor was that prop shut in a box throughout, or in the hand of someone who was hiding.
  claim if question.truth is :prop(prop) {
    is_held_in_view(beat.before, prop) or is_held_in_view(beat.after, prop)
  }
}

spec fn is_held_in_view(stage: Stage, prop: Prop) -> Bool {
  stage.place_of(prop) is :hand(holder) and stage.shows(holder)
}

// A witness who just keeps an eye on the sausages is never contradicted. The thief is whoever has
// them after the theft, and the crocodile robs whoever had them last.
pub proof fn answers_follow_the_sausages(inquiry: Inquiry, number: Int) {
  require 0 <= number < inquiry.questions.size

  spec question = inquiry.questions[number]
  spec beat = inquiry.play.beats[question.beat]
  claim if beat.event is :steal(_, _) and question.role == :actor {
    beat.after.place_of(:sausages) is :hand(holder) and question.truth == :puppet(holder)
  }

  claim if beat.event is :chomp(_, _) and question.role == :target {
    beat.before.place_of(:sausages) is :hand(holder) and question.truth == :puppet(holder)
  }
}

fn choose_questions(play: Play, count: Int, edit rng: Rng) -> List<Question> {
  claim every question in result { is_fair(play, question) }
  claim asks_in_order(result)
  claim result.count(question => asks_for_thief(play, question)) == play.beats.count(is_lit_theft)

  var questions = List<Question>()
  for beat in 0..play.beats.size {
    invariant questions.count(question => asks_for_thief(play, question))
      == play.beats[..beat].count(is_lit_theft)

    if pose(play, beat, edit rng) is some(question) { questions.push(question) }
  }

  // The theft is never dropped. It stays in the draw, since taking it out would change which
  // questions an old link asks.
  while questions.size > count {
    drawn = rng.below(questions.size)
    if play.beats[questions[drawn].beat].event is not :steal(_, _) { _ = questions.remove(drawn) }
  }

  questions
}

// There's a treatment for each question. She also repeats the beats that nobody will ask about.
fn retell(
  play: Play,
  questions: [Question],
  treatments: [Treatment],
  edit rng: Rng,
) -> List<Remark> {
  proved require every question in questions { is_fair(play, question) }
  claim every remark in result { is_sound(play, remark) and is_followed_up(remark, questions) }
  claim tells_in_order(result)

  var remarks = List<Remark>()
  for beat in 0..play.beats.size {
    if not play.beats[beat].is_lit { continue }
    match questions.find_where(question => question.beat == beat) {
      some(asked) if treatments[asked] == :left_out => continue
      some(asked) if treatments[asked] == :changed =>
        remarks.push(mislead(play, questions[asked], edit rng))
      else => remarks.push(Remark { beat })
    }
  }

  remarks
}

// If the line-up has a prop that she invented only for other moments, one that she didn't invent
// takes its place.
fn without_stray_inventions(
  play: Play,
  question: Question,
  retelling: [Remark],
  edit rng: Rng,
) -> Question {
  proved require is_fair(play, question) and every remark in retelling { is_sound(play, remark) }
  claim is_fair(play, result) and has_no_stray_invention(result, retelling)

  // Nothing else changes, so an old link keeps the rest of its line-up.
  claim identical(result, Question { ..question, choices: result.choices })
  claim result.choices.size == question.choices.size
  claim every i, choice in question.choices {
    if not is_invented_prop(retelling, choice) or was_suggested(retelling, question, choice) {
      result.choices[i] == choice
    }
  }

  var choices = question.choices
  for i, choice in question.choices {
    if choice is not :prop(_) or not is_her_lie(retelling, choice) { continue }
    echo = Remark { beat: question.beat, twist: Twist { role: question.role, detail: choice } }
    if retelling.has(echo) { continue }
    spares = Prop.all
      .map(prop => Detail.prop(prop))
      .filter(spare => not is_her_lie(retelling, spare) and not choices.has(spare))
    choices[i] = rng.choice(spares) else panic("she leaves enough props to fill a line-up")
  }

  Question { ..question, choices }
}

fn is_her_lie(retelling: [Remark], detail: Detail) -> Bool {
  retelling.any(remark => remark.twist?.detail == detail)
}
