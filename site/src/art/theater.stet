// Draws one frame of a play.
import math { tau }
import ../motion/frame { CrocodileSprite, Frame, PuppetSprite, Shout }
import ../motion/pose { Placement, Pose, crate_y, stage_height, stage_width }
import ./booth { Backcloth, Curtains, Shelf }
import ./crocodile { Crocodile }
import ./props { CrateShape, PropShape }
import ./puppets { Body, Eyes, Head, cloth }

pub view Theater(frame: Frame, label: Str, curtains: F64 = 1.0) {
  <svg
    class="theater inked"
    viewBox="0 0 {stage_width} {stage_height}"
    role="img"
    aria-label={label}
  >
    <Backcloth/>
    <Players frame={frame} are_busy={false}/>
    if frame.shout is some(shout) { <Balloon shout={shout}/> }
    if frame.crocodile is some(sprite) { <PosedCrocodile sprite={sprite}/> }
    <Players frame={frame} are_busy={true}/>
    <Shelf/>
    for sprite in frame.crates {
      <g
        data-crate={sprite.crate.name}
        class.open={sprite.lid > 0.5}
        transform="translate({sprite.x} {crate_y})"
      >
        <CrateShape crate={sprite.crate} lid={sprite.lid}/>
      </g>
    }
    if frame.darkness > 0.0 { <Blackout darkness={frame.darkness}/> }
    <Curtains openness={curtains}/>
    if frame.ring is some(center) { <Ring center={center}/> }
  </svg>
}

view Players(frame: Frame, are_busy: Bool) {
  <g class.busy={are_busy}>
    for sprite in frame.puppets {
      if sprite.is_busy == are_busy { <PosedPuppet sprite={sprite}/> }
    }
    for sprite in frame.props {
      at = sprite.at
      if sprite.is_busy == are_busy {
        <g
          data-prop={sprite.prop.name}
          transform="translate({at.x} {at.y}) rotate({at.angle}) scale({at.size})"
        >
          <PropShape prop={sprite.prop}/>
        </g>
      }
    }
  </g>
}

// This has to agree with Pose.locate, which puts props in hands.
fn transform(pose: Pose) -> Text {
  "translate({pose.x} {pose.y}) scale({pose.facing * pose.size} {pose.size}) rotate({pose.lean})"
}

view PosedPuppet(sprite: PuppetSprite) {
  live arm = "M26-98L{sprite.pose.hand_x} {sprite.pose.hand_y}"

  <g data-puppet={sprite.puppet.name} transform={transform(sprite.pose)}>
    <path d={@arm} stroke-width="26"/>
    <path d={@arm} stroke-width="20" stroke={cloth(sprite.puppet)}/>
    <circle cx={sprite.pose.hand_x} cy={sprite.pose.hand_y} r="14" fill="#fffaf0"/>
    <Body puppet={sprite.puppet}/>
    <g transform="translate(0 -165)"><Head puppet={sprite.puppet} mood={sprite.pose.mood}/></g>
  </g>
}

view PosedCrocodile(sprite: CrocodileSprite) {
  <g transform="{transform(sprite.pose)} translate(0 -170)">
    <Crocodile hat={sprite.hat} jaws={sprite.jaws}/>
  </g>
}

const burst_corners = 28
const burst: Text = List.filled_by(burst_corners, i => burst_corner(i)).join(" ")

fn burst_corner(index: Int) -> Text {
  angle = tau * F64(index) / F64(burst_corners)
  reach = if index % 2 == 0 { 1.0 } else { 0.78 }
  "{(122.0 * reach * angle.cos()).round()},{(50.0 * reach * angle.sin()).round()}"
}

view Balloon(shout: Shout) {
  <g transform="translate({shout.x} 112) scale({shout.size}) rotate(-4)">
    <polygon points={burst} fill="#ffe36e"/>
    <text class="shout" y="10">{shout.text}</text>
  </g>
}

// The first circle's stroke is wide enough to dim all the rest of the stage.
view Ring(center: Placement) {
  <g class="ring" fill="none" transform="translate({center.x} {center.y})">
    <circle r="588" stroke-width="1000" opacity="0.22"/>
    <circle r="88" stroke="white" stroke-width="7"/>
  </g>
}

// The eyes are always in the same places, so they give nothing away.
view Blackout(darkness: F64) {
  <rect width={stage_width} height={stage_height} fill="#0d0914" opacity={darkness}/>
  if darkness == 1.0 {
    for i, (x, y) in [(210, 310), (470, 350), (760, 290)] key i {
      <g transform="translate({x} {y})"><Eyes mood={:shocked}/></g>
    }
    <text class="shout whisper" x="500" y="180">"Who turned out the lights?"</text>
  }
}
