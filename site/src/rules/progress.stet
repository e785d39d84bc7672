// How far a witness has got with one case. Only the steps here can move them on, so no screen can
// leave a phase out, or have their answers judged against another play.
import ./case { Case }
import ./counting { Viewing }
import ./inquiry { Inquiry, is_cut_from }
import ./question { Question }
import ./retelling { Remark }
import ./verdict { Answer }

pub type Phase = playbill | show | gossip | interview | report

// The bystander opens with a greeting, and each reply then draws this many remarks from her.
pub const remarks_per_speech = 2

pub type Progress {
  pub readonly case: Case,
  pub readonly inquiry: Inquiry,
  pub readonly phase: Phase = :playbill,
  pub readonly viewing: Viewing? = none,
  pub readonly replies: Int = 0,
  // Whether the witness made their excuses while she still had remarks to make.
  has_cut_her_short: Bool = false,
  pub readonly answers: List<Answer> = [],
}
  // From the curtain on, the witness has a viewing, and it's of this case.
  claim if @phase == :playbill { @viewing is none } else { @viewing?.case == @case }
  // Nobody meets the constable with a retelling that has a remark which they didn't hear.
  claim if @phase is :playbill | :show { @replies == 0 }
  claim if @phase is :interview | :report {
    @replies * remarks_per_speech >= @inquiry.retelling.size
  }
  claim if @has_cut_her_short { @phase is :interview | :report }
  // Nothing is answered before then, and the report gives nothing away until everything has been.
  claim match @phase {
    :playbill | :show | :gossip => @answers.is_empty()
    :interview => @answers.size <= @inquiry.questions.size
    :report => @answers.size == @inquiry.questions.size
  }

pub fn Progress.new(case: Case) -> Progress {
  claim result.phase == :playbill and result.case == case

  Progress { case, inquiry: Inquiry(case) }
}

pub fn Progress.raise_curtain(edit self, viewing: Viewing) {
  require @phase == :playbill and viewing.case == @case
  claim identical(self, Progress { ..old self, phase: :show, viewing })

  @phase = :show
  @viewing = viewing
}

pub fn Progress.lower_curtain(edit self) {
  require @phase == :show
  claim identical(self, Progress { ..old self, phase: :gossip })

  @phase = :gossip
}

// Whether the latest reply found her with no remarks left, so that she has said goodbye.
pub fn Progress.has_heard_her_out(self) -> Bool {
  (@replies - 1) * remarks_per_speech >= @inquiry.retelling.size
}

pub fn Progress.reply(edit self) {
  require @phase == :gossip
  claim identical(self, Progress { ..old self, replies: old @replies + 1 })
    or identical(self, Progress { ..old self, phase: :interview })

  if @has_heard_her_out() { @phase = :interview } else { @replies += 1 }
}

pub fn Progress.make_excuses(edit self) {
  require @phase == :gossip

  // This always leads to the first question, with every question still to come.
  claim identical(self, Progress {
    ..old self,
    phase: :interview,
    inquiry: @inquiry,
    has_cut_her_short: @has_cut_her_short,
  })

  claim @answers.is_empty() and 0 < @inquiry.questions.size == old @inquiry.questions.size

  // The witness is judged on every remark that they heard, and on no other.
  spec heard = min((old @replies) * remarks_per_speech, old @inquiry.retelling.size)
  claim is_cut_from(@inquiry, old @inquiry, heard)
  claim @has_cut_her_short == (heard < old @inquiry.retelling.size)

  // After her last remark, it's just the same as waiting for her goodbye.
  claim if not @has_cut_her_short { identical(self, Progress { ..old self, phase: :interview }) }

  @has_cut_her_short = @replies * remarks_per_speech < @inquiry.retelling.size
  if @has_cut_her_short { @inquiry = @inquiry.cut_short(@replies * remarks_per_speech) }
  @phase = :interview
}

// What the bystander did with one moment. The record counts both of the last two as left out.
pub type Account = changed(Remark) | repeated(Remark) | skipped | unreached

pub fn Progress.account_of(self, question: Question) -> Account {
  // The replay agrees with the record, and quotes the remark that the answer was judged against.
  spec treatment = @inquiry.treatment_of(question)
  claim match result {
    :changed(remark) => treatment == :changed and @inquiry.remark_on(question.beat) == remark
    :repeated(remark) => treatment == :repeated and @inquiry.remark_on(question.beat) == remark
    :skipped => treatment == :left_out
    :unreached => treatment == :left_out and @has_cut_her_short
  }

  if @inquiry.remark_on(question.beat) is some(remark) {
    return if remark.twist is none { :repeated(remark) } else { :changed(remark) }
  }

  // If the witness left before she reached a moment, she can't be said to have skipped it.
  has_gone_past = @inquiry.retelling.any(remark => remark.beat > question.beat)
  if @has_cut_her_short and not has_gone_past { :unreached } else { :skipped }
}

pub fn Progress.testify(edit self, answer: Answer) {
  require @phase == :interview and @answers.size < @inquiry.questions.size
  claim identical(self, Progress { ..old self, answers: old @answers + [answer], phase: @phase })
  claim (@phase == :report) == (@answers.size == @inquiry.questions.size)

  @answers.push(answer)
  if @answers.size == @inquiry.questions.size { @phase = :report }
}
