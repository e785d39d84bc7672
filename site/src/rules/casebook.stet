// A witness's results over all their cases. One case is too few to show a pattern.
import json { Json }
import ./bill { Bill }
import ./case { Case }
import ./luck { Miss }
import ./mergeable { Mergeable }
import ./retelling { Treatment }
import ./verdict { Finding, Source, Verdict }

// An older page didn't save how the witness knew.
data Mark { treatment: Treatment, verdict: Verdict, source: Source? = none }

data Entry {
  // These two are the case, laid out as saved records have always had it.
  bill: Bill,
  case_number: Int,
  // The answers that were sworn to. Guesses are kept apart, since an older page in another tab
  // couldn't read one here, and would start the whole record afresh.
  marks: List<Mark>,
  guesses: List<Treatment> = [],
  misses: List<Miss> = [],
}

fn Entry.case(self) -> Case { Case(@bill, @case_number) }

pub type Casebook { entries: List<Entry> }

Mark is Json
Entry is Json
pub Casebook is Json

pub fn Casebook.new() -> Casebook {
  // With the claims on `of` and `merge`, these fix what the record says after any run of cases.
  claim every case: Case { not result.has(case) }

  claim every treatment: Treatment {
    every verdict: Verdict { result.count(treatment, verdict) == 0 }
  }

  claim every source: Source {
    every verdict: Verdict { result.count_sworn(source, verdict) == 0 }
  }

  claim result.case_count() == 0 and result.older_case_count() == 0 and result.misses().is_empty()

  Casebook { entries: [] }
}

// A record of just one statement, to be merged into the witness's. counting.stet says when it is.
pub fn Casebook.of(case: Case, findings: [Finding]) -> Casebook {
  claim every other: Case { result.has(other) == (other == case) }

  // Each of its answers is counted once.
  claim every treatment: Treatment {
    every verdict: Verdict {
      result.count(treatment, verdict)
        == findings.count(it => it.treatment == treatment and it.verdict == verdict)
    }
  }

  // Each answer that was sworn to is also counted under how the witness said that they knew.
  claim every source: Source {
    every verdict: Verdict {
      result.count_sworn(source, verdict) == findings.count(
        it => it.answer.source == source and it.verdict == verdict and verdict != :guess
      )
    }
  }

  // Every wrong pick on a detail that she changed is a miss, whether it was guessed or sworn to.
  spec missed = findings.filter(it => it.treatment == :changed and it.landing != :truth)
  claim result.misses() == missed.map(it => Miss {
    lineup_size: it.question.choices.size,
    is_her_version: it.landing == :her_version,
  })

  // The new case never passes for an older one, even if it's nothing but guesses.
  claim result.case_count() == 1 and result.older_case_count() == 0

  marks = findings
    .filter(it => it.verdict != :guess)
    .map(it => Mark { treatment: it.treatment, verdict: it.verdict, source: it.answer.source })
  guesses = findings.filter(it => it.verdict == :guess).map(it => it.treatment)
  misses = findings.filter(it => it.treatment == :changed and it.landing != :truth).map(it => Miss {
    lineup_size: it.question.choices.size,
    is_her_version: it.landing == :her_version,
  })

  Casebook {
    entries: [Entry { bill: case.bill, case_number: case.number, marks, guesses, misses }],
  }
}

pub fn Casebook.case_count(self) -> Int { @entries.size }

pub fn Casebook.older_case_count(self) -> Int {
  @entries.count(entry => entry.marks.any(mark => mark.source is none))
}

pub fn Casebook.has(self, case: Case) -> Bool { @entries.any(entry => entry.case() == case) }

pub fn Casebook.cases(self) -> List<Case> {
  claim every case: Case { result.has(case) == @has(case) }

  @entries.map(entry => entry.case())
}

// Whether no case is in both records.
pub spec fn Casebook.is_apart_from(self, other: Casebook) -> Bool {
  every entry in other.entries { not @has(entry.case()) }
}

pub Casebook is Mergeable {
  fn merge(edit self, other: Casebook) {
    // No case that was here is lost, changed or counted again.
    claim @entries.size >= old @entries.size and @entries[..old @entries.size] == old @entries
    claim every entry in @entries[old @entries.size..] {
      other.entries.has(entry) and not (old self).has(entry.case())
    }

    // Each of the others comes in with all its answers, and comes once.
    claim every entry in other.entries { (old self).has(entry.case()) or @entries.has(entry) }

    claim @case_count()
      == (old self).case_count() + other.entries.count(entry => not (old self).has(entry.case()))

    claim every case: Case { @has(case) == ((old self).has(case) or other.has(case)) }

    // If all of the other's cases are new, every figure is the two records' added together.
    spec are_new = (old self).is_apart_from(other)
    claim if are_new {
      every treatment: Treatment {
        every verdict: Verdict {
          @count(treatment, verdict)
            == (old self).count(treatment, verdict) + other.count(treatment, verdict)
        }
      }
    }

    claim if are_new {
      every source: Source {
        every verdict: Verdict {
          @count_sworn(source, verdict)
            == (old self).count_sworn(source, verdict) + other.count_sworn(source, verdict)
        }
      }
    }

    claim if are_new { @misses() == (old self).misses() + other.misses() }
    claim if are_new {
      @case_count() == (old self).case_count() + other.case_count()
    }

    claim if are_new {
      @older_case_count() == (old self).older_case_count() + other.older_case_count()
    }

    missing = other.entries.filter(entry => not @has(entry.case()))
    @entries.append(missing)
  }
}

pub fn Casebook.count(self, treatment: Treatment, verdict: Verdict) -> Int {
  if verdict == :guess {
    return @entries.sum(entry => entry.guesses.count(it => it == treatment))
  }

  @entries.sum(
    entry => entry.marks.count(mark => mark.treatment == treatment and mark.verdict == verdict)
  )
}

pub fn Casebook.count_sworn(self, source: Source, verdict: Verdict) -> Int {
  @entries.sum(entry => entry.marks.count(it => it.source == source and it.verdict == verdict))
}

pub fn Casebook.misses(self) -> List<Miss> { @entries.flat_map(entry => entry.misses) }

// An older page saved only a treatment and a verdict for each answer. Wherever such a case is in
// the record, it adds those to the first three bars, and adds no guess, source or miss.
pub proof fn older_case_keeps_just_its_counts(without: Casebook, book: Casebook, place: Int) {
  require 0 <= place < book.entries.size and without.entries == book.entries.without(place)

  spec older = book.entries[place]

  require older.guesses.is_empty() and older.misses.is_empty()
  require older.marks.size > 0
    and every mark in older.marks { mark.source is none and mark.verdict != :guess }

  claim every treatment: Treatment {
    every verdict: Verdict {
      kept = older.marks.count(it => it.treatment == treatment and it.verdict == verdict)
      book.count(treatment, verdict) == without.count(treatment, verdict) + kept
    }
  }

  claim every source: Source {
    every verdict: Verdict {
      book.count_sworn(source, verdict) == without.count_sworn(source, verdict)
    }
  }

  claim book.misses() == without.misses()
  claim book.older_case_count() == without.older_case_count() + 1
}
