// The picture on the playbill.
import ../rules/troupe { Crate, Puppet }
import ./frame { CrateSprite, CrocodileSprite, Frame, PropSprite, PuppetSprite }
import ./pose { Placement, Pose, crate_x, home }

// It has no hat and no prop but the sausages, so that it can't plant a memory of its own.
pub fn poster(cast: [Puppet]) -> Frame {
  Frame {
    puppets: List.filled_by(cast.size, i => PuppetSprite {
      puppet: cast[i],
      pose: waving(home(i)),
      is_busy: true,
    }),
    props: [
      PropSprite {
        prop: :sausages,
        at: Placement { x: 575.0, y: 150.0, angle: 62.0 },
        is_busy: true,
      },
    ],
    crates: Crate.all.map(crate => CrateSprite { crate, x: crate_x(crate) }),
    crocodile: CrocodileSprite {
      pose: Pose { x: 510.0, y: 355.0, lean: -10.0, size: 1.05 },
      jaws: 0.9,
      hat: none,
    },
  }
}

fn waving(pose: Pose) -> Pose { Pose { ..pose, hand_x: 76.0, hand_y: -140.0 } }
