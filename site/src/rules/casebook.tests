import ./inquiry { Inquiry }
import ./verdict { Answer, examine }

// The record as the page read and wrote it before it took guesses.
type OldVerdict = correct | lapse | planted
data OldMark { treatment: Treatment, verdict: OldVerdict }
data OldEntry { bill: Bill, case_number: u16, marks: List<OldMark> }
data OldCasebook { entries: List<OldEntry> }

OldMark is Json
OldEntry is Json
OldCasebook is Json

test "any older record keeps its counts, and has nothing seen, heard, guessed or missed" (
  saved: OldCasebook,
) {
  book = json.decode<Casebook>(json.encode(saved))
  marks = saved.entries.flat_map(entry => entry.marks)
  expect book.case_count() == saved.entries.size and book.misses().is_empty()
  for verdict in Verdict.all {
    for source in Source.all { expect book.count_sworn(source, verdict) == 0 }
    for treatment in Treatment.all {
      expect book.count(treatment, verdict)
        == marks.count(mark => mark.treatment == treatment and mark.verdict.name == verdict.name)
    }
  }
}

test "an older page can read a new record, and takes no guess for a sworn answer" (
  sources: [Source; 6],
) {
  case = Case(:matinee, 7)
  inquiry = Inquiry(case)
  answers =
    List.filled_by(6, i => Answer { choice: inquiry.questions[i].truth, source: sources[i] })
  book = Casebook.of(case, examine(inquiry, answers))
  saved = json.decode<OldCasebook>(json.encode(book))
  expect saved.entries[0].marks.size == sources.count(source => source != :guessed)
}
