// What this browser remembers of the player: their record, and the shows that they've seen.
import ../rules/case { Case }
import ../rules/casebook { Casebook }
import ../rules/counting { Viewing, addition_for }
import ../rules/fresh { fresh_number }
import ../rules/verdict { Finding }
import ../rules/viewings { Viewings }
import ./journal { journal }
import ./slots

// What became of a statement.
pub type Filing = saved | unsaved | seen_before

live record = journal(slots.casebook, Casebook())
live viewings = journal(slots.viewings, Viewings())

pub live casebook = @record.value

pub fn note_viewing(case: Case) -> Viewing {
  viewing = Viewing(case, @viewings.newest(), @casebook)
  _ = @viewings.add(Viewings.of(case))
  viewing
}

pub fn file_statement(viewing: Viewing, findings: [Finding]) -> Filing {
  addition = addition_for(viewing, findings, @record.newest()) else return :seen_before
  if @record.add(addition) { :saved } else { :unsaved }
}

// For the case that the page opens with, when both lists have only just been read.
pub fn first_number() -> Int { fresh_number(@viewings.value, @casebook) }

pub fn next_number() -> Int { fresh_number(@viewings.newest(), @record.newest()) }
