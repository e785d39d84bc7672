// What's left of an inquiry when the witness makes their excuses.
part of inquiry

// The inquiry for a witness who left after this many remarks. What she never said is no part of it,
// so it can't be judged to have planted anything.
pub fn Inquiry.cut_short(self, remark_count: Int) -> Inquiry {
  require 0 <= remark_count <= @retelling.size
  claim is_cut_from(result, self, remark_count)

  retelling = @retelling[..remark_count]

  // A line-up may need another prop, and the draws that made the case aren't kept. Any seed would
  // do that's the same whenever a link is left at this point, but changing it changes old links.
  var rng = random.new(remark_count)
  questions = mend_lineups(@play, @questions, retelling, edit rng)
  Inquiry { play: copy @play, retelling, questions }
}

// Her story stops early, but the play and the questions are the same. So is every choice, apart
// from a prop that she has invented once, and hadn't yet invented again for this question.
pub spec fn is_cut_from(short: Inquiry, whole: Inquiry, remark_count: Int) -> Bool {
  identical(short.play, whole.play)
    and short.retelling == whole.retelling[..remark_count]
    and short.questions.size == whole.questions.size
    and every number, question in whole.questions {
      asked = short.questions[number]
      identical(asked, Question { ..question, choices: asked.choices })
        and asked.choices.size == question.choices.size
        and every i, choice in question.choices {
          if asked.choices[i] != choice {
            is_invented_prop(short.retelling, choice)
              and was_suggested(whole.retelling, question, choice)
              and not was_suggested(short.retelling, question, choice)
          }
        }
    }
}
