// The bystander's version of the play.
import random { Rng }
import ./directions { plays_role }
import ./event { Role }
import ./play { Play }
import ./question { Question, is_fair }
import ./troupe { Detail }

// A detail that the bystander puts in place of the real one.
pub data Twist { role: Role, detail: Detail }

// One sentence of the retelling. It describes a beat faithfully, apart from its twist.
pub data Remark { beat: Int, twist: Twist? = none }

// What the bystander did with a detail that the constable asks about. One that she never reached
// counts as left out.
pub type Treatment = changed | repeated | left_out

// She only speaks of what she could see, what she changes really is false, and a prop that she
// invents never left the wings.
pub spec fn is_sound(play: Play, remark: Remark) -> Bool {
  0 <= remark.beat < play.beats.size
    and play.beats[remark.beat].is_lit
    and if remark.twist is some(twist) {
      not plays_role(twist.detail, twist.role, play.beats[remark.beat].event)
        and not (twist.detail is :prop(prop) and play.stage().place_of(prop) != :wings)
    } else {
      true
    }
}

// This also says that no moment is told twice.
pub spec fn tells_in_order(remarks: [Remark]) -> Bool {
  every later in 0..remarks.size {
    every earlier in 0..later { remarks[earlier].beat < remarks[later].beat }
  }
}

// If she changes a detail, the constable asks about that very detail, and offers her version of it.
pub spec fn is_followed_up(remark: Remark, questions: [Question]) -> Bool {
  twist = remark.twist else return true
  any question in questions {
    question.beat == remark.beat
      and question.role == twist.role
      and question.choices.has(twist.detail)
  }
}

// Whether the bystander put this detail in the very place that the question asks about.
pub spec fn was_suggested(retelling: [Remark], question: Question, detail: Detail) -> Bool {
  any remark in retelling {
    remark.beat == question.beat
      and remark.twist is some(twist)
      and twist.role == question.role
      and twist.detail == detail
  }
}

// Whether this is a prop that she put in place of a real one, at any moment.
pub spec fn is_invented_prop(retelling: [Remark], detail: Detail) -> Bool {
  detail is :prop(_)
    and any remark in retelling { remark.twist is some(twist) and twist.detail == detail }
}

// Whether this answer to the question would be her version.
pub fn is_her_version(retelling: [Remark], question: Question, detail: Detail) -> Bool {
  claim result == was_suggested(retelling, question, detail)

  retelling.has(Remark { beat: question.beat, twist: Twist { role: question.role, detail } })
}

// There's a treatment for each question. She also repeats the beats that nobody will ask about.
pub fn retell(
  play: Play,
  questions: [Question],
  treatments: [Treatment],
  edit rng: Rng,
) -> List<Remark> {
  proved require every question in questions { is_fair(play, question) }
  claim every remark in result { is_sound(play, remark) and is_followed_up(remark, questions) }
  claim tells_in_order(result)

  var remarks = List<Remark>()
  for beat in 0..play.beats.size {
    if not play.beats[beat].is_lit { continue }
    match questions.find_where(question => question.beat == beat) {
      some(asked) if treatments[asked] == :left_out => continue
      some(asked) if treatments[asked] == :changed =>
        remarks.push(mislead(play, questions[asked], edit rng))
      else => remarks.push(Remark { beat })
    }
  }

  remarks
}

// A remark that leads toward one of the question's wrong answers.
fn mislead(play: Play, question: Question, edit rng: Rng) -> Remark {
  proved require is_fair(play, question)
  claim is_sound(play, result) and result.beat == question.beat
  claim result.twist is some(twist)
    and twist.role == question.role
    and question.choices.has(twist.detail)

  lies = question.choices.filter(
    choice => choice != question.truth and is_believable(play, question.beat, choice)
  )
  if lies.is_empty() { panic("every question has a believable wrong answer") }
  Remark {
    beat: question.beat,
    twist: Twist { role: question.role, detail: lies[rng.below(lies.size)] },
  }
}

// She'd give herself away by saying that Judy kissed Judy, or that two puppets brought the
// sausages.
fn is_believable(play: Play, beat: Int, lie: Detail) -> Bool {
  event = play.beats[beat].event
  match lie {
    :puppet(puppet) => event.actor() != puppet and event.target() != puppet
    :prop(prop) => play.stage().place_of(prop) == :wings
    :crate(_) | :hat(_) => true
  }
}
