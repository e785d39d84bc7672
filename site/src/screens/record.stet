// Shows whether the witness does worse on the details that the bystander changed.
import ../rules/casebook { Casebook }
import ../rules/inquiry { Treatment }
import ../rules/verdict { Verdict }

table heading(treatment: Treatment) -> Str {
  :changed  => "When she changed a detail"
  :repeated => "When she told it truly"
  :left_out => "When she left it out"
}

fn describe(verdict: Verdict, count: Int) -> Text {
  match verdict {
    :correct => "{count} right"
    :lapse => count.with_noun("lapse", "lapses")
    :planted => "{count} planted"
    :guess => count.with_noun("guess", "guesses")
  }
}

pub view Record(casebook: Casebook, has_counted: Bool) {
  <section class="record">
    <div class="bars">
      <h2>"Your record, over {casebook.case_count().with_noun("case", "cases")}"</h2>
      if not has_counted {
        <p>"You’ve seen this show before, so this statement isn’t in your record."</p>
      }
      if casebook.case_count() == 0 {
        <p class="no-cases">"No case has counted yet."</p>
      } else {
        for treatment in Treatment.all { <Bar casebook={casebook} treatment={treatment}/> }
      }
    </div>
    <aside>
      <h2>"Why it works"</h2>
      <p>
        "A memory doesn’t come with a label saying where you got it. In 1978, Elizabeth Loftus and her colleagues showed people a car at a stop sign, and then mentioned a yield sign in passing. Many went on to pick the yield sign as the one they’d seen. It’s called the "
        <em>"misinformation effect"</em> "."
      </p>
      <p>
        "A plain guess can land on Mrs. Prattle’s version too, so one case proves little. Play a few, and compare the top bar with the bottom one."
      </p>
    </aside>
  </section>
}

view Bar(casebook: Casebook, treatment: Treatment) {
  live verdicts = Verdict.all.filter(verdict => casebook.count(treatment, verdict) > 0)
  live summary =
    @verdicts.map(verdict => describe(verdict, casebook.count(treatment, verdict))).join(", ")

  <div>
    <p class="legend"><strong>{heading(treatment)}</strong> <span>{@summary}</span></p>
    <div class="bar">
      for verdict in @verdicts {
        <div class="{verdict.name}" style.flex-grow={casebook.count(treatment, verdict)}></div>
      }
    </div>
  </div>
}
