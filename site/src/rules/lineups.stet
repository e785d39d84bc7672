// Keeps the bystander's invented props out of the line-ups that they don't belong in. Otherwise a
// witness could pick one because she had named it, and be told that the lapse was their own.
import random { Rng }
import ./play { Play }
import ./question { Question, asks_for_thief, is_fair }
import ./retelling { Remark, is_her_version, is_invented_prop, is_sound, was_suggested }
import ./troupe { Detail, Prop }

// A prop that she invented is offered only for the part that she gave it.
pub spec fn has_no_stray_invention(question: Question, retelling: [Remark]) -> Bool {
  every choice in question.choices {
    if is_invented_prop(retelling, choice) { was_suggested(retelling, question, choice) }
  }
}

// Nothing but a stray invention changes, so an old link keeps the rest of its line-up.
spec fn keeps_the_rest(mended: Question, question: Question, retelling: [Remark]) -> Bool {
  identical(mended, Question { ..question, choices: mended.choices })
    and mended.choices.size == question.choices.size
    and every i, choice in question.choices {
      if not is_invented_prop(retelling, choice) or was_suggested(retelling, question, choice) {
        mended.choices[i] == choice
      }
    }
}

pub fn mend_lineups(
  play: Play,
  questions: [Question],
  retelling: [Remark],
  edit rng: Rng,
) -> List<Question> {
  proved require every question in questions { is_fair(play, question) }
  proved require every remark in retelling { is_sound(play, remark) }
  claim every question in result {
    is_fair(play, question) and has_no_stray_invention(question, retelling)
  }

  claim result.size == questions.size
  claim every i, question in questions { keeps_the_rest(result[i], question, retelling) }
  claim result.count(it => asks_for_thief(play, it))
    == questions.count(it => asks_for_thief(play, it))

  var mended = List<Question>()
  for question in questions {
    mended.push(without_stray_inventions(play, question, retelling, edit rng))
  }

  mended
}

// If the line-up has a prop that she invented only for other moments, one that she didn't invent
// takes its place.
fn without_stray_inventions(
  play: Play,
  question: Question,
  retelling: [Remark],
  edit rng: Rng,
) -> Question {
  proved require is_fair(play, question) and every remark in retelling { is_sound(play, remark) }
  claim is_fair(play, result) and has_no_stray_invention(result, retelling)
  claim keeps_the_rest(result, question, retelling)

  var choices = question.choices
  for i, choice in question.choices {
    if choice is not :prop(_) or not is_her_lie(retelling, choice) { continue }
    if is_her_version(retelling, question, choice) { continue }
    spares = Prop.all
      .map(prop => Detail.prop(prop))
      .filter(spare => not is_her_lie(retelling, spare) and not choices.has(spare))
    choices[i] = rng.choice(spares) else panic("she leaves enough props to fill a line-up")
  }

  Question { ..question, choices }
}

fn is_her_lie(retelling: [Remark], detail: Detail) -> Bool {
  retelling.any(remark => remark.twist?.detail == detail)
}
