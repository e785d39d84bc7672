// Chooses the number of the next case.
import ./bill { Bill }
import ./casebook { Casebook }
import ./inquiry { last_case_number }
import ./viewings { Viewings }

// A number is spoiled by a viewing at any show, since the player can still change the show.
spec fn is_seen(number: Int, viewings: Viewings, casebook: Casebook) -> Bool {
  any bill: Bill {
    viewings.has_case(bill, number) or casebook.has_case(bill, number)
  }
}

pub fn fresh_number(viewings: Viewings, casebook: Casebook) -> Int {
  claim 1 <= result <= last_case_number

  // It's one that has been seen only if they all have.
  claim if is_seen(result, viewings, casebook) {
    every number in 1..=last_case_number { is_seen(number, viewings, casebook) }
  }

  seen = Set.of(viewings.case_numbers() + casebook.case_numbers())
  var unseen = List<Int>()
  for number in 1..=last_case_number {
    invariant every it in unseen { 1 <= it <= last_case_number and not seen.has(it) }
    invariant if unseen.is_empty() {
      every earlier in 1..number { seen.has(earlier) }
    }

    if not seen.has(number) { unseen.push(number) }
  }

  if unseen.is_empty() { return 1 + Random.below(last_case_number) }
  unseen[Random.below(unseen.size)]
}
