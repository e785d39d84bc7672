// The constable's report: the totals, and then a replay of every answer.
import widgets/tabs
import ./invitation { Invitation }
import ./record { Record }
import ./encore { Encore }
import ../rules/verdict { Tally, Verdict, tally }
import ../saving/history
import ../session
import ./comparison { Comparison }

table verdict_label(verdict: Verdict) -> Str {
  :correct => "Right"
  :lapse   => "Lapse"
  :planted => "Planted"
  :guess   => "Guess"
}

fn headline(counts: Tally) -> Text {
  if counts.planted_and_seen > 0 {
    "You remember seeing {counts.planted_and_seen.with_noun("invented detail", "invented details")}."
  } else if counts.planted > 0 {
    "You passed on {counts.planted.with_noun("piece", "pieces")} of false gossip."
  } else if counts.lapses > 0 {
    "Your mistakes were all your own."
  } else if counts.guesses > 0 {
    if counts.correct == 0 {
      "You wouldn’t swear to a thing."
    } else {
      "Right about all you swore to."
    }
  } else {
    "A perfect witness."
  }
}

table her_influence(changed: Int, planted: Int) -> Text {
  0 | _ => "You got away before Mrs. Prattle changed any details."
  1 | 0 => "Mrs. Prattle changed 1 detail, and it didn’t get into your statement."
  1 | _ => "Mrs. Prattle changed 1 detail, and it got into your statement."
  _ | 0 => "Mrs. Prattle changed {changed} details, and none of them got into your statement."
  _ | _ => "Mrs. Prattle changed {changed} details, and {planted} of them got into your statement."
}

pub view Report() {
  live counts = tally(session.findings)
  live changed = session.findings.count(finding => finding.treatment == :changed)

  <section class="report">
    <header class="summary">
      <hgroup>
        <h1 tabindex="-1" autofocus>{headline(@counts)}</h1>
        <p>
          {her_influence(@changed, @counts.planted)}
          if @counts.guesses_on_her_version > 0 {
            " {@counts.guesses_on_her_version.with_noun("guess", "guesses")} landed on her version."
          }
        </p>
      </hgroup>
      <dl class="totals">
        <div class="correct"><dt>"Right"</dt><dd>{@counts.correct}</dd></div>
        <div class="lapse"><dt>"Ordinary lapses"</dt><dd>{@counts.lapses}</dd></div>
        <div class="planted"><dt>"Planted memories"</dt><dd>{@counts.planted}</dd></div>
        <div class="guess"><dt>"Guesses"</dt><dd>{@counts.guesses}</dd></div>
      </dl>
    </header>
    <Replay/>
    <div class="next">
      <button class="primary big" on.click={session.open_new_case()}>"Take another case"</button>
      <Invitation/>
    </div>
    <Encore play={session.inquiry.play}/>
    <Record casebook={history.casebook} filing={session.filing}/>
  </section>
}

view Replay() {
  // A planted memory is what the player came for, so start with one if there is one.
  var selected: Int = session.findings.find_where(finding => finding.verdict == :planted) else 0

  <div class="replay">
    <tabs.Tabs
      id="answers"
      aria-label="Your answers"
      items={List.filled_by(session.findings.size, i => i)}
      selected={@selected}
      on.select={@selected = value}
    >
      view label(index) {
        <AnswerLabel number={index + 1} verdict={session.findings[index].verdict}/>
      }
    </tabs.Tabs>
    <tabs.Panel id="answers">
      if session.findings.get(@selected) is some(finding) {
        <Comparison key={@selected} finding={finding}/>
      }
    </tabs.Panel>
  </div>
}

view AnswerLabel(number: Int, verdict: Verdict) {
  <span class="answer {verdict.name}">"{number}. {verdict_label(verdict)}"</span>
}
