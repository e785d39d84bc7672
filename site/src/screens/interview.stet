// The constable's questions. There's no going back, and no hint of how the witness is doing.
import icons { Icon }
import ../art/likeness { Likeness }
import ../art/townsfolk { Constable }
import ../rules/question { Question }
import ../rules/troupe { Detail }
import ../rules/verdict { Answer, Source }
import ../rules/wording { ask }
import ../session

pub view Interview() {
  live index = session.answers.size

  <section class="encounter" aria-label="The constable’s questions">
    <figure class="portrait">
      <Constable speech={@index}/>
      <figcaption><strong>"Constable Grumble"</strong> "Sausage Squad"</figcaption>
    </figure>
    if session.inquiry.questions.get(@index) is some(question) {
      <Statement key={@index} question={question} number={@index + 1}/>
    }
  </section>
}

view Statement(question: Question, number: Int) {
  var picked: Detail? = none

  fn give_answer(source: Source) {
    choice = @picked else return
    session.testify(Answer { choice, source })
  }

  <div class="statement">
    <h2 class="speech" tabindex="-1" autofocus>
      <small>"Question {number} of {session.inquiry.questions.size}"</small>
      <span id="question">{ask(session.inquiry.play, question)}</span>
    </h2>
    <fieldset class="lineup" aria-labelledby="question">
      for choice in question.choices key choice.title() {
        <label>
          <input
            type="radio"
            name="choice"
            checked={@picked == choice}
            on.change={@picked = choice}
          />
          <Likeness detail={choice}/>
          <span>{choice.title()}</span>
        </label>
      }
    </fieldset>
    <p class="hint" role="status">
      if @picked is none {
        "Pick one. If you aren’t sure, you can say that you’re guessing."
      } else {
        "And did you see that yourself, or only hear about it? Or are you guessing?"
      }
    </p>
    <div class="sources">
      <button class="primary big" disabled={@picked is none} on.click={give_answer(:seen)}>
        <Icon name={icons.eye}/>"I saw it"
      </button>
      <button class="primary big" disabled={@picked is none} on.click={give_answer(:heard)}>
        <Icon name={icons.ear}/>"I only heard it"
      </button>
      <button class="primary big" disabled={@picked is none} on.click={give_answer(:guessed)}>
        <Icon name={icons.dices}/>"I’m guessing"
      </button>
    </div>
  </div>
}
