// Which statements count toward the record. Only the first try at a case does, since by the second
// the witness knows what to look for.
import ./case { Case }
import ./casebook { Casebook }
import ./verdict { Finding }
import ./viewings { Viewings }

// One raising of a case's curtain. Whether it's the first is settled there and then, so it doesn't
// matter which tab finishes first.
pub type Viewing { pub readonly case: Case, pub readonly is_first: Bool }

// A case that's in the record has been seen, even if it isn't among the viewings, since a record
// may be older than that list.
pub fn Viewing.new(case: Case, viewings: Viewings, casebook: Casebook) -> Viewing {
  claim result.case == case
  claim result.is_first == not (viewings.cases.has(case) or casebook.has(case))

  Viewing { case, is_first: not viewings.cases.has(case) and not casebook.has(case) }
}

// What the statement that follows a viewing adds to the record, or none if it doesn't count. The
// record may have gained the case during the show, from a tab that didn't know of this viewing.
pub fn addition_for(viewing: Viewing, findings: [Finding], casebook: Casebook) -> Casebook? {
  claim (result is not none) == (viewing.is_first and not casebook.has(viewing.case))
  claim if result is some(addition) { identical(addition, Casebook.of(viewing.case, findings)) }

  // It shares no case with the record, so merging it in adds all of its answers.
  claim if result is some(addition) { casebook.is_apart_from(addition) }

  if not viewing.is_first or casebook.has(viewing.case) { return none }
  Casebook.of(viewing.case, findings)
}
