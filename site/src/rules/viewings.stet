// The cases whose curtain has risen in this browser, whether or not a statement followed.
import json { Json }
import ./case { Case }
import ./mergeable { Mergeable }

pub type Viewings { pub readonly cases: List<Case> }

pub Viewings is Json

pub fn Viewings.new() -> Viewings {
  claim result.cases.is_empty()

  Viewings { cases: [] }
}

// A list of just one viewing, to be merged into the browser's. It uses up no other case.
pub fn Viewings.of(case: Case) -> Viewings {
  claim result.cases == [case]

  Viewings { cases: [case] }
}

pub Viewings is Mergeable {
  fn merge(edit self, other: Viewings) {
    claim every case: Case {
      @cases.has(case) == ((old @cases).has(case) or other.cases.has(case))
    }

    missing = other.cases.filter(it => not @cases.has(it))
    @cases.append(missing)
  }
}
