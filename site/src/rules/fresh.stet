// Chooses the number of the next case.
import ./bill { Bill }
import ./case { Case, last_case_number }
import ./casebook { Casebook }
import ./viewings { Viewings }

// A number is spoiled by a viewing at any show, since the player can still change the show.
spec fn is_seen(number: Int, viewings: Viewings, casebook: Casebook) -> Bool {
  any bill: Bill {
    viewings.cases.has(Case { bill, number }) or casebook.has(Case { bill, number })
  }
}

pub fn fresh_number(viewings: Viewings, casebook: Casebook) -> Int {
  claim 1 <= result <= last_case_number

  // It's one that has been seen only if they all have.
  claim if is_seen(result, viewings, casebook) {
    every number in 1..=last_case_number { is_seen(number, viewings, casebook) }
  }

  seen = Set.of(numbers_of(viewings.cases) + numbers_of(casebook.cases()))
  var unseen = List<Int>()
  for number in 1..=last_case_number {
    invariant every it in unseen { 1 <= it <= last_case_number and not seen.has(it) }
    invariant if unseen.is_empty() {
      every earlier in 1..number { seen.has(earlier) }
    }

    if not seen.has(number) { unseen.push(number) }
  }

  if unseen.is_empty() { return 1 + Random.below(last_case_number) }
  unseen[Random.below(unseen.size)]
}

fn numbers_of(cases: [Case]) -> List<Int> {
  claim every number: Int {
    result.has(number) == any bill: Bill { cases.has(Case { bill, number }) }
  }

  cases.map(case => case.number)
}
