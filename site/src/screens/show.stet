// The performance, which has no way to go back.
import icons { Icon }
import ../art/theater { Theater }
import ../frames { each_frame }
import ../motion/frame { as_seen }
import ../motion/timing { split_clock }
import ../rules/wording { narrate }
import ../session
import ../sound/whistles

// How long the curtains take to open or close, in beats.
const curtain_time = 0.5

pub view Show() {
  // This counts beats, and is negative while the curtains open.
  var clock = -curtain_time
  var is_paused = false

  live play = session.inquiry.play
  live length = F64(@play.beats.size)
  live instant = split_clock(@clock, @play.beats.size)
  live beat = @play.beats[@instant.beat]
  live frame = as_seen(@play, @instant.beat, @instant.t)
  live curtains = (1.0 + min(@clock, @length - @clock) / curtain_time).clamp(0.0, 1.0)

  // Someone who uses a screen reader hears just what the others see.
  live description = if @beat.is_lit { narrate(@beat.event).text() } else { "The lights went out." }

  task perform {
    run while not @is_paused

    await each_frame(seconds => {
      @clock += seconds / session.case.bill.beat_seconds
      @clock < @length + curtain_time
    })

    session.lower_curtain()
  }

  task accompany {
    run while @frame.shout is not none

    whistles.accompany(@beat.event)
  }

  <section class="show" aria-label="The show">
    <div class="booth">
      <Theater
        frame={@frame}
        curtains={if @is_paused { 0.0 } else { @curtains }}
        label="The stage"
      />
      if @is_paused {
        <p class="interval">"Interval" <small>"No peeking."</small></p>
      }
    </div>
    <p class="sr-only" role="status">{@description}</p>
    <div class="transport">
      <button autofocus on.click={@is_paused = not @is_paused}>
        if @is_paused {
          <Icon name={icons.play}/> "Resume"
        } else {
          <Icon name={icons.pause}/> "Pause"
        }
      </button>
      <progress
        aria-label="How far the show has got"
        max={@length}
        value={max(@clock, 0.0)}
      ></progress>
    </div>
    <p class="hint">"Watch who does what, to whom, and with what. There will be questions."</p>
    <p class="hint upright-only">"Turn your phone sideways for a better seat."</p>
  </section>
}
