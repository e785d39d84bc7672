// A game about false memories. The player watches a farce, hears it retold, and testifies.
import icons { Icon }
import widgets/toasts
import ./frames { each_frame }
import ./rules/fresh { fresh_number }
import ./rules/progress { Phase, Progress }
import ./screens/gossip { Gossip }
import ./screens/interview { Interview }
import ./screens/playbill { Playbill }
import ./screens/report { Report }
import ./screens/show { Show }
import ./session
import ./sound/setting
import ./sound/voice { BrowserVoice, Voice }
import ./sound/whistles

with Voice = BrowserVoice {}

// No control skips from the show to the gossip. Only the end of an animation leads there.
claim before Progress.lower_curtain() { each_frame returned _ }

// Nothing else leaves a case's number to chance.
claim never uses Random except [fresh_number]

view Page() {
  <div class="house dark">
    <header class="marquee">
      <p class="case-number">"Case no. {session.case.number}"</p>
      if session.phase != :playbill { <Steps/> }
      <div class="tools">
        if session.phase != :playbill {
          <button class="ghost small" on.click={session.open_new_case()}>"Start over"</button>
        }
        <SoundButton/>
      </div>
    </header>
    <main>
      match session.phase {
        :playbill => <Playbill/>
        :show => <Show/>
        :gossip => <Gossip/>
        :interview => <Interview/>
        :report => <Report/>
      }
    </main>
    <toasts.ToastList/>
  </div>
}

view Steps() {
  <ol class="steps" aria-label="Steps">
    <Step phase={:show} label="Watch"/>
    <Step phase={:gossip} label="Listen"/>
    <Step phase={:interview} label="Testify"/>
    <Step phase={:report} label="Replay"/>
  </ol>
}

view Step(phase: Phase, label: Str) {
  <li aria-current={if session.phase == phase { "step" } else { "false" }}>
    {label}
  </li>
}

view SoundButton() {
  fn toggle() {
    setting.toggle_sound()
    whistles.chirp()
  }

  <button
    class="ghost small"
    aria-label="Sound"
    aria-pressed={setting.is_sound_on}
    on.click={toggle()}
  >
    <Icon name={if setting.is_sound_on { icons.volume_2 } else { icons.volume_x }}/>"Sound"
  </button>
}
