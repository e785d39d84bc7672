// Two things that hold of every case, which show that an attentive witness could answer the
// constable. They're only for the prover, and no code calls them.
part of inquiry

import ./stage { Stage }
import ./troupe { Prop }

// A witness is never asked to name a puppet who was offstage or shut in a box at the time, or a
// prop that was still in the wings.
pub proof fn answers_were_on_stage(inquiry: Inquiry, number: Int) {
  require 0 <= number < inquiry.questions.size

  spec question = inquiry.questions[number]
  spec beat = inquiry.play.beats[question.beat]
  claim if question.truth is :puppet(puppet) {
    beat.before.shows(puppet) or beat.after.shows(puppet)
  }

  claim if question.truth is :prop(prop) { beat.after.place_of(prop) != :wings }

  // Nor was that prop shut in a box throughout, or in the hand of someone who was hiding.
  claim if question.truth is :prop(prop) {
    is_held_in_view(beat.before, prop) or is_held_in_view(beat.after, prop)
  }
}

spec fn is_held_in_view(stage: Stage, prop: Prop) -> Bool {
  stage.place_of(prop) is :hand(holder) and stage.shows(holder)
}

// A witness who just keeps an eye on the sausages is never contradicted. The thief is whoever has
// them after the theft, and the crocodile robs whoever had them last.
pub proof fn answers_follow_the_sausages(inquiry: Inquiry, number: Int) {
  require 0 <= number < inquiry.questions.size

  spec question = inquiry.questions[number]
  spec beat = inquiry.play.beats[question.beat]
  claim if beat.event is :steal(_, _) and question.role == :actor {
    beat.after.place_of(:sausages) is :hand(holder) and question.truth == :puppet(holder)
  }

  claim if beat.event is :chomp(_, _) and question.role == :target {
    beat.before.place_of(:sausages) is :hand(holder) and question.truth == :puppet(holder)
  }
}
