// What the constable may ask, and how his questions are chosen.
import random { Rng }
import ./directions { plays_role }
import ./event { Event, Role }
import ./play { Play, is_lit_theft }
import ./troupe { Crate, Detail, Hat, Prop }

const choice_count = 4

// Asks what played a role in one of the play's beats.
pub data Question { beat: Int, role: Role, truth: Detail, choices: List<Detail> }

// A question is fair if the lights were on, the constable has words for it, its true answer is what
// really happened, and that answer is among the choices.
pub spec fn is_fair(play: Play, question: Question) -> Bool {
  0 <= question.beat < play.beats.size
    and play.beats[question.beat].is_lit
    and prompt(play.beats[question.beat].event, question.role) is not none
    and plays_role(question.truth, question.role, play.beats[question.beat].event)
    and question.choices.has(question.truth)
}

// This also says that no moment is asked about twice.
pub spec fn asks_in_order(questions: [Question]) -> Bool {
  every later in 0..questions.size {
    every earlier in 0..later { questions[earlier].beat < questions[later].beat }
  }
}

pub spec fn asks_for_thief(play: Play, question: Question) -> Bool {
  play.beats.get(question.beat)?.event is some(:steal(_, _)) and question.role == :actor
}

// The constable's words, for each thing that he ever asks. They name as few details as they can, so
// that one question doesn't give away the answer to another.
pub table prompt(event: Event, role: Role) -> Str? {
  :enter(_, _)     | :prop   => "What was <actor> carrying, upon arrival?"
  :steal(_, _)     | :actor  => "Who crept up on tiptoe and stole the sausages?"
  :give(_, _, _)   | :actor  => "Who handed something over, with a polite bow?"
  :give(_, _, _)   | :target => "A present was handed over, with a polite bow. Who got it?"
  :toss(_, _, _)   | :actor  => "Who threw an object clean across the stage?"
  :toss(_, _, _)   | :target => "An object was thrown across the stage. Who caught it?"
  :toss(_, _, _)   | :prop   => "An object was thrown across the stage. What was it?"
  :tug(_, _, _)    | :actor  => "There was a tug of war. Who won it?"
  :tug(_, _, _)    | :prop   => "There was a tug of war. What was it over?"
  :wallop(_, _, _) | :actor  => "Somebody was walloped on the head. Who did it?"
  :wallop(_, _, _) | :target => "Somebody was walloped on the head. Who was the victim?"
  :wallop(_, _, _) | :prop   => "Somebody was walloped on the head. What was the weapon?"
  :kiss(_, _)      | :actor  => "I have reports of a kiss. Who gave it?"
  :kiss(_, _)      | :target => "I have reports of a kiss. Who was on the receiving end?"
  :chase(_, _)     | :actor  => "There was a pursuit. Who did the chasing?"
  :chase(_, _)     | :target => "There was a pursuit. Who was running away?"
  :balance(_, _)   | :actor  => "Who balanced something on their head?"
  :balance(_, _)   | :prop   => "Something was balanced on somebody’s head. What was it?"
  :stash(_, _, _)  | :actor  => "Who stuffed some goods into a box?"
  :stash(_, _, _)  | :crate  => "Some goods were stuffed into a box. Which box?"
  :fetch(_, _, _)  | :actor  => "Who rummaged in a box and pulled something out?"
  :hide(_, _)      | :actor  => "Who dived into a box to hide?"
  :hide(_, _)      | :crate  => "A suspect dived into a box to hide. Which box?"
  :spring(_, _, _) | :target => "A suspect burst out of a box, shouting “Boo!” Who got the fright?"
  :chomp(_, _)     | :target => "Who had the sausages when the crocodile struck?"
  :chomp(_, _)     | :hat    => "The crocodile was in disguise. What was on its head?"
  _                | _       => none
}

pub fn choose_questions(play: Play, count: Int, edit rng: Rng) -> List<Question> {
  claim every question in result { is_fair(play, question) }
  claim asks_in_order(result)
  claim result.count(question => asks_for_thief(play, question)) == play.beats.count(is_lit_theft)

  var questions = List<Question>()
  for beat in 0..play.beats.size {
    invariant questions.count(question => asks_for_thief(play, question))
      == play.beats[..beat].count(is_lit_theft)

    if pose(play, beat, edit rng) is some(question) { questions.push(question) }
  }

  // The theft is never dropped. It stays in the draw, since taking it out would change which
  // questions an old link asks.
  while questions.size > count {
    drawn = rng.below(questions.size)
    if play.beats[questions[drawn].beat].event is not :steal(_, _) { _ = questions.remove(drawn) }
  }

  questions
}

// Returns none if there's nothing to ask about this beat.
fn pose(play: Play, beat: Int, edit rng: Rng) -> Question? {
  require 0 <= beat < play.beats.size
  claim if result is some(question) { is_fair(play, question) and question.beat == beat }
  claim if is_lit_theft(play.beats[beat]) { result is not none }

  if not play.beats[beat].is_lit { return none }
  event = play.beats[beat].event
  role = try rng.choice(Role.all.filter(role => prompt(event, role) is not none))
  truth = try event.detail(role)
  var choices =
    rng.sample(lookalikes(play, truth).filter(other => other != truth), choice_count - 1)
  choices.insert(rng.between(0, choices.size), truth)
  Question { beat, role, truth, choices }
}

// Everything of the same kind as this detail.
fn lookalikes(play: Play, detail: Detail) -> List<Detail> {
  match detail {
    :puppet(_) => play.cast.map(puppet => Detail.puppet(puppet))
    :prop(_) => Prop.all.map(prop => Detail.prop(prop))
    :crate(_) => Crate.all.map(crate => Detail.crate(crate))
    :hat(_) => Hat.all.map(hat => Detail.hat(hat))
  }
}
