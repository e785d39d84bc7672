// The cases whose curtain has risen in this browser, whether or not a statement followed.
import json { Json }
import ./case { Case }
import ./casebook { Casebook }
import ./mergeable { Mergeable }

pub type Viewings { pub readonly cases: List<Case> }

pub Viewings is Json

pub fn Viewings.new() -> Viewings {
  claim result.cases.is_empty()

  Viewings { cases: [] }
}

// Returns whether this is the case's first viewing. A case that's in the record has been seen, even
// if it isn't listed here, since a record may be older than this list.
pub fn Viewings.add(edit self, case: Case, casebook: Casebook) -> Bool {
  claim result == not ((old @cases).has(case) or casebook.has(case))
  claim @cases.has(case)

  // No other case is used up, or is forgotten.
  claim every other: Case {
    other == case or @cases.has(other) == (old @cases).has(other)
  }

  if @cases.has(case) { return false }
  @cases.push(case)
  not casebook.has(case)
}

pub Viewings is Mergeable {
  fn merge(edit self, other: Viewings) {
    claim every case: Case {
      @cases.has(case) == ((old @cases).has(case) or other.cases.has(case))
    }

    missing = other.cases.filter(it => not @cases.has(it))
    @cases.append(missing)
  }
}
