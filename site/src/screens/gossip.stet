// The bystander's retelling. It stays on the screen as a conversation.
import ../art/townsfolk { Bystander }
import ../rules/inquiry { Inquiry }
import ../rules/progress { remarks_per_speech }
import ../rules/wording { gossip }
import ../session
import ../sound/setting
import ../sound/speech { speak }

const greeting =
  "Ooh, wasn’t that a carry-on? I was in the front row, dear, and I never miss a thing."

const farewell =
  "Oh look, here’s the constable, about those sausages. You just tell him what you saw."

const replies = ["Go on…", "You don’t say!", "And then?", "Well, I never.", "Mm-hm.", "Goodness."]

fn speeches_for(inquiry: Inquiry) -> List<Text> {
  sentences = inquiry.retelling.map(remark => gossip(inquiry.play, remark).text())
  var speeches: List<Text> = [greeting]
  for pair in sentences.chunks(remarks_per_speech) { speeches.push(pair.join(" ")) }
  speeches.push(farewell)
  speeches
}

fn reply_to(speech: Int) -> Str { replies[speech % replies.size] }

pub view Gossip() {
  live latest = session.replies
  live speeches = speeches_for(session.inquiry)

  task read_aloud {
    restart on @latest, setting.is_sound_on

    speak(@speeches[@latest])
  }

  // This takes a moment, so that a double click can't skip something that the player will be held
  // to have heard.
  action reply() {
    skip if running

    session.reply()
    if session.phase != :gossip { return }
    Window.scroll_into_view("speech-{@latest}")
    await sleep(500ms)
  }

  fn make_excuses() {
    if not reply.running { session.make_excuses() }
  }

  <section class="encounter" aria-label="A bystander’s account">
    <figure class="portrait">
      <Bystander speech={@latest}/>
      <figcaption><strong>"Mrs. Prattle"</strong> "Saw everything"</figcaption>
    </figure>
    <div class="conversation">
      <div class="log" role="log" aria-label="The conversation" tabindex="0">
        <p class="hint">"The curtain falls. A lady takes you firmly by the elbow."</p>
        for i in 0..=@latest {
          <p id="speech-{i}" class="speech" class.earlier={i < @latest}>{@speeches[i]}</p>
          if i < @latest { <p class="reply">{reply_to(i)}</p> }
        }
      </div>
      <div class="transport">
        <progress
          aria-label="How far her story has got"
          max={@speeches.size - 1}
          value={@latest}
        ></progress>
        <div class="responses">
          <button class="primary big" autofocus on.click={reply()}>
            if session.has_heard_her_out { "Face the constable" } else { {reply_to(@latest)} }
          </button>
          if not session.has_heard_her_out {
            <button class="ghost" on.click={make_excuses()}>"Make your excuses"</button>
          }
        </div>
      </div>
    </div>
  </section>
}
