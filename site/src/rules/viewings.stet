// The cases whose curtain has risen in this browser, whether or not a statement followed.
import json { Json }
import ./bill { Bill }
import ./casebook { Casebook }
import ./collection { Collection }

data Case { bill: Bill, case_number: Int }

pub type Viewings { cases: List<Case> }

Case is Json
pub Viewings is Json

pub fn Viewings.new() -> Viewings {
  claim every bill: Bill {
    every case_number: Int { not result.has_case(bill, case_number) }
  }

  Viewings { cases: [] }
}

pub fn Viewings.has_case(self, bill: Bill, case_number: Int) -> Bool {
  @cases.has(Case { bill, case_number })
}

pub fn Viewings.case_numbers(self) -> List<Int> {
  claim every number: Int {
    result.has(number) == any bill: Bill { @has_case(bill, number) }
  }

  @cases.map(it => it.case_number)
}

// Returns whether this is the case's first viewing. A case that's in the record has been seen, even
// if it isn't listed here, since a record may be older than this list.
pub fn Viewings.add(edit self, bill: Bill, case_number: Int, casebook: Casebook) -> Bool {
  claim result
    == not ((old self).has_case(bill, case_number) or casebook.has_case(bill, case_number))
  claim @has_case(bill, case_number)

  // No other case is used up, or is forgotten.
  claim every other_bill: Bill {
    every other_number: Int {
      (other_bill, other_number) == (bill, case_number)
        or @has_case(other_bill, other_number) == (old self).has_case(other_bill, other_number)
    }
  }

  if @has_case(bill, case_number) { return false }
  @cases.push(Case { bill, case_number })
  not casebook.has_case(bill, case_number)
}

pub Viewings is Collection {
  fn add_all(edit self, other: Viewings) {
    claim every bill: Bill {
      every case_number: Int {
        @has_case(bill, case_number)
          == ((old self).has_case(bill, case_number) or other.has_case(bill, case_number))
      }
    }

    missing = other.cases.filter(it => not @cases.has(it))
    @cases.append(missing)
  }
}
