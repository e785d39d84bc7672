// The whole show again, with the lights on throughout, and with every prop accounted for.
import icons { Icon }
import ../art/likeness { Likeness }
import ../art/theater { Theater }
import ../frames { each_frame }
import ../motion/acting { climax }
import ../motion/frame { stage_at, with_lights_on }
import ../motion/timing { split_clock }
import ../rules/play { Play }
import ../rules/troupe { Prop }
import ../rules/wording { narrate, whereabouts }

const beat_seconds = 3.0

pub view Encore(play: Play) {
  // This counts beats. It starts in the first blackout, which is the part that's new to the player.
  var clock = F64(play.beats.find_where(beat => not beat.is_lit) else 0) + climax
  var is_playing = false

  live length = F64(play.beats.size)
  live instant = split_clock(@clock, play.beats.size)
  live beat = play.beats[@instant.beat]
  live stage = stage_at(play, @instant.beat, @instant.t)
  live props = Prop.all.filter(prop => play.stage().place_of(prop) != :wings)

  task perform {
    run while @is_playing

    await each_frame(seconds => {
      @clock = min(@clock + seconds / beat_seconds, @length)
      @clock < @length
    })

    @is_playing = false
  }

  fn play_or_pause() {
    if @clock >= @length { @clock = 0.0 }
    @is_playing = not @is_playing
  }

  <section class="encore">
    <h2>"Once more, with the lights on"</h2>
    <div class="player">
      <div class="booth">
        <Theater frame={with_lights_on(play, @instant.beat, @instant.t)} label="The whole show"/>
        if not @beat.is_lit {
          <p class="unseen">"This happened in the dark, so you weren’t asked about it."</p>
        }
      </div>
      <div class="transport">
        <button on.click={play_or_pause()}>
          if @is_playing {
            <Icon name={icons.pause}/> "Pause"
          } else {
            <Icon name={icons.play}/> "Play"
          }
        </button>
        <input
          type="range"
          aria-label="Moment in the show"
          min="0"
          max={@length}
          step="0.1"
          value={edit @clock}
        />
      </div>
    </div>
    <div class="ledger">
      <p class="caption">{narrate(@beat.event).text()}</p>
      <ul aria-label="Where each prop is">
        for prop in @props {
          <li>
            <Likeness detail={:prop(prop)}/>
            <p><strong>{prop.title}</strong> " {whereabouts(@stage.place_of(prop))}"</p>
          </li>
        }
      </ul>
    </div>
  </section>
}
