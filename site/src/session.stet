// The case in hand, and how far the player has got with it.
import router
import storage
import ./journal { journal }
import ./sound
import ./rules/bill { Bill }
import ./rules/case { Case, last_case_number }
import ./rules/casebook { Casebook }
import ./rules/counting { Viewing, addition_for }
import ./rules/fresh { fresh_number }
import ./rules/progress { Progress }
import ./rules/verdict { Answer, examine }
import ./rules/viewings { Viewings }

pub type Filing = saved | unsaved | seen_before

live casebook_reader = storage.slot("casebook", Casebook())
live casebook_writer = storage.slot("casebook", Casebook(), shows_notice: false)
live saved_casebook = journal(@casebook_reader, @casebook_writer, Casebook())
pub live casebook = @saved_casebook.value

// This has its own key, so that a damaged record doesn't make every case new again. It's saved as
// the curtain rises, when a notice that storage is full could cover the stage.
live viewings_reader = storage.slot("viewings", Viewings())
live viewings_writer = storage.slot("viewings", Viewings(), shows_notice: false)
live saved_viewings = journal(@viewings_reader, @viewings_writer, Viewings())

var progress = Progress(
  Case(
    linked_bill() else Bill.matinee,
    linked_number() else fresh_number(@saved_viewings.value, @casebook),
  )
)

pub live case = @progress.case
pub live inquiry = @progress.inquiry
pub live phase = @progress.phase
pub live replies = @progress.replies
pub live has_heard_her_out = @progress.has_heard_her_out()
pub live answers = @progress.answers
pub live findings = examine(@inquiry, @answers)

// What became of the statement in the report.
pub var filing = Filing.saved

fn linked_bill() -> Bill? { Bill.from_name(try router.query("show")) }

fn linked_number() -> Int? {
  number = try (try router.query("case")).to_int()
  if 1 <= number <= last_case_number { number } else { none }
}

pub fn choose_bill(chosen: Bill) { @progress = Progress(Case(chosen, @case.number)) }

pub fn raise_curtain() {
  @progress.raise_curtain(Viewing(@case, @saved_viewings.newest(), @casebook))
  _ = @saved_viewings.add(Viewings.of(@case))

  // If a link stayed in the address, a reload would show the same farce again.
  router.replace("?")
  sound.ring_up_curtain()
  change_scene()
}

pub fn lower_curtain() {
  @progress.lower_curtain()
  change_scene()
}

pub fn reply() {
  @progress.reply()
  if @phase == :interview { change_scene() }
}

pub fn make_excuses() {
  // She doesn't go on talking over the constable.
  claim sound.hush called

  @progress.make_excuses()
  change_scene()
}

pub fn left_before(beat: Int) -> Bool { @progress.left_before(beat) }

pub fn testify(answer: Answer) {
  @progress.testify(answer)
  if @phase == :report { close_case() }
}

fn close_case() {
  viewing = @progress.viewing else panic("the curtain has risen")
  @filing = match addition_for(viewing, @findings, @saved_casebook.newest()) {
    some(addition) => if @saved_casebook.add(addition) { :saved } else { :unsaved }
    none => :seen_before
  }

  change_scene()
}

// Nobody can unsee a show, so leaving a case always leads to a fresh one.
pub fn open_new_case() {
  number = fresh_number(@saved_viewings.newest(), @saved_casebook.newest())
  @progress = Progress(Case(@case.bill, number))
  change_scene()
}

fn change_scene() {
  sound.hush()
  Window.scroll("html", 0, 0)
}
