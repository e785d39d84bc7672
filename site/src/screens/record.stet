// Shows how the witness does over all their cases: by what the bystander did with a detail, by how
// they said that they knew, and against luck.
import ../rules/casebook { Casebook }
import ../rules/luck { Miss, her_version_count, is_beyond_luck, tenths_by_luck }
import ../rules/retelling { Treatment }
import ../rules/verdict { Source, Verdict }
import ../saving/history { Filing }

table heading(treatment: Treatment) -> Str {
  :changed  => "When she changed a detail"
  :repeated => "When she told it truly"
  :left_out => "When she left it out"
}

fn describe(verdict: Verdict, count: Int) -> Text {
  match verdict {
    :correct => "{count.with_commas()} right"
    :lapse => count.with_noun("lapse", "lapses")
    :planted => "{count.with_commas()} planted"
    :guess => count.with_noun("guess", "guesses")
  }
}

fn counts_when(casebook: Casebook, treatment: Treatment) -> List<Int> {
  Verdict.all.map(verdict => casebook.count(treatment, verdict))
}

fn counts_sworn(casebook: Casebook, source: Source) -> List<Int> {
  Verdict.all.map(verdict => casebook.count_sworn(source, verdict))
}

pub view Record(casebook: Casebook, filing: Filing = :saved) {
  <section class="record">
    <div class="bars">
      cases = casebook.case_count()
      <h2>
        "Your record"
        if cases > 0 { ", over {cases.with_noun("case", "cases")}" }
      </h2>
      if filing == :seen_before {
        <p>"You’ve seen this show before, so this statement isn’t in your record."</p>
      } else if filing == :unsaved {
        <p>"This statement couldn’t be saved on this device."</p>
      }
      if cases == 0 {
        <p class="no-cases">"No case has counted yet."</p>
      } else {
        for treatment in Treatment.all {
          <Bar label={heading(treatment)} counts={counts_when(casebook, treatment)}/>
        }
        <Bar label="When you said you saw it" counts={counts_sworn(casebook, :seen)}/>
        <Bar label="When you said you only heard it" counts={counts_sworn(casebook, :heard)}/>
        <Luck misses={casebook.misses()}/>
        older = casebook.older_case_count()
        if older > 0 {
          <p class="older">
            "{older.with_noun("older case is", "older cases are")} only in the first three bars."
          </p>
        }
      }
    </div>
    <aside>
      <h2>"Why it works"</h2>
      <p>
        "A memory doesn’t come with a label saying where you got it. In 1978, Elizabeth Loftus and her colleagues showed people a car at a stop sign, and then mentioned a yield sign in passing. Many went on to pick the yield sign as the one they’d seen. It’s called the "
        <em>"misinformation effect"</em> "."
      </p>
      <p>
        "A plain guess can land on Mrs. Prattle’s version too, so one case proves little. Play a few, and see the comparison with luck, under the bars. It says whether your misses land on her version more often than luck can explain."
      </p>
    </aside>
  </section>
}

// There's a count for each verdict, in order.
view Bar(label: Str, counts: [Int]) {
  live verdicts = Verdict.all.filter(verdict => counts[Int(verdict)] > 0)
  live summary = @verdicts.map(verdict => describe(verdict, counts[Int(verdict)])).join(", ")

  <div>
    <p class="legend">
      <strong>{label}</strong> <span>
        if @verdicts.is_empty() { "None yet" } else { {@summary} }
      </span>
    </p>
    <div class="bar">
      for verdict in @verdicts {
        <div class="{verdict.name}" style.flex-grow={counts[Int(verdict)]}></div>
      }
    </div>
  </div>
}

view Luck(misses: [Miss]) {
  <p class="luck">
    if misses.is_empty() {
      "No misses to compare with luck yet."
    } else {
      times = her_version_count(misses).with_noun("time", "times")
      tenths = tenths_by_luck(misses)
      "When you missed a detail that she’d changed, you picked her version {times} out of {misses.size.with_commas()}. "
      "Luck alone would give {(tenths / 10).with_commas()}.{tenths % 10}. "
      <strong>
        if is_beyond_luck(misses) { "She’s getting to you." } else { "That could still be luck." }
      </strong>
    }
  </p>
}
