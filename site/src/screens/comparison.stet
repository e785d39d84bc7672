// Pairs one answer with the moment that it's about, and with what the bystander said of it.
import icons { Icon }
import ../art/theater { Theater }
import ../frames { each_frame }
import ../motion/evidence { freeze_time, restage, with_ring }
import ../motion/frame { Frame, as_seen }
import ../rules/event { Role }
import ../rules/progress { Account }
import ../rules/troupe { Detail }
import ../rules/verdict { Finding, Landing, Source }
import ../rules/wording { Sentence, ask, gossip, narrate }
import ../session

// This is slower than any show.
const beat_seconds = 3.4

table ruling(landing: Landing, source: Source, account: Account) -> Str {
  :her_version | :seen    | _                      => "A planted memory. She made that up, and you say you saw it with your own eyes."
  :her_version | :heard   | _                      => "A planted memory. You took her word for it, though you knew it was hearsay."
  :elsewhere   | :seen    | :skipped               => "An ordinary lapse. That isn’t what happened, and she skipped this moment."
  :elsewhere   | :heard   | :skipped               => "An ordinary lapse. You put it down to hearsay, but she skipped this moment."
  :elsewhere   | :seen    | :unreached             => "An ordinary lapse. That isn’t what happened, and she never got to this moment."
  :elsewhere   | :heard   | :unreached             => "An ordinary lapse. You put it down to hearsay, but she never got to this moment."
  :elsewhere   | :seen    | _                      => "An ordinary lapse. That isn’t what happened, and it isn’t her version either."
  :elsewhere   | :heard   | _                      => "An ordinary lapse. You put it down to hearsay, but that isn’t her version."
  :truth       | :seen    | :changed(_)            => "Right. She told you otherwise, and you trusted your own eyes."
  :truth       | :seen    | :repeated(_)           => "Right, and this time so was she."
  :truth       | :seen    | :skipped or :unreached => "Right, and all your own work."
  :truth       | :heard   | :changed(_)            => "Right, though you put it down to hearsay. She told it differently."
  :truth       | :heard   | :repeated(_)           => "Right. You did hear it, and it was there on the stage as well."
  :truth       | :heard   | :skipped               => "Right, though you put it down to hearsay. She skipped this moment."
  :truth       | :heard   | :unreached             => "Right, though you put it down to hearsay. She never got to this moment."
  :truth       | :guessed | _                      => "A lucky guess."
  :her_version | :guessed | _                      => "A guess, and it landed on her version."
  :elsewhere   | :guessed | _                      => "A guess, and wide of the mark."
}

table avowal(source: Source) -> Str {
  :seen    => "I saw it."
  :heard   => "I only heard it."
  :guessed => "I’m guessing."
}

pub view Comparison(finding: Finding) {
  var clock = if Window.matches_media("(prefers-reduced-motion: reduce)") { 1.0 } else { 0.0 }

  live play = session.inquiry.play
  live question = finding.question
  live answer = finding.answer
  live account = session.account_of(@question)
  live end = freeze_time(@play.beats[@question.beat].event, @question.role)
  live is_frozen = @clock >= @end
  live real = as_seen(@play, @question.beat, min(@clock, @end))

  task play_to_end {
    run while not @is_frozen

    await each_frame(seconds => {
      @clock += seconds / beat_seconds
      true
    })
  }

  <article class="comparison {finding.verdict.name}">
    <header>
      <h3>{ask(@play, @question)}</h3>
      <button class="small" on.click={@clock = 0.0}>
        <Icon name={icons.rotate_ccw}/>"Play it again"
      </button>
    </header>
    <div class="pair">
      <figure class="real">
        <Clip frame={@real} detail={@question.truth} is_frozen={@is_frozen} label="What happened"/>
        <figcaption>
          <b>"What happened"</b>
          <p>
            <Marked sentence={narrate(@play.beats[@question.beat].event)} role={@question.role}/>
          </p>
        </figcaption>
      </figure>
      <figure class="remembered">
        <Clip
          frame={restage(@real, @question.truth, @answer.choice)}
          detail={@answer.choice}
          is_frozen={@is_frozen}
          label="Your answer, acted out"
        />
        <figcaption>
          <b>"What you told the constable"</b>
          <p>
            "“It was " <mark>{@answer.choice.phrase()}</mark>
            ". {avowal(@answer.source)}”"
          </p>
        </figcaption>
      </figure>
    </div>
    <Hearsay account={@account} role={@question.role}/>
    <p class="ruling">{ruling(finding.landing, @answer.source, @account)}</p>
  </article>
}

view Clip(frame: Frame, detail: Detail, is_frozen: Bool, label: Str) {
  <div class="clip">
    <Theater frame={if is_frozen { with_ring(frame, detail) } else { frame }} label={label}/>
  </div>
}

view Hearsay(account: Account, role: Role) {
  <div class="hearsay" class.invented={account is :changed(_)}>
    <b>"What Mrs. Prattle said"</b>
    match account {
      :changed(remark) | :repeated(remark) => <p>
        <Marked sentence={gossip(session.inquiry.play, remark)} role={role}/>
      </p>
      :skipped => <p>"Nothing. She left this moment out."</p>
      :unreached => <p>"Nothing. You made your excuses before she got this far."</p>
    }
  </div>
}

// A sentence, with the detail that plays this role highlighted.
view Marked(sentence: Sentence, role: Role) {
  for i, words in sentence.parts key i {
    if words.role == role { <mark>{words.text}</mark> } else { {words.text} }
  }
}
