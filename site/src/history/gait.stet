// How a creature walks. Its whole pose follows from how far it has got, so the replay can be wound
// either way, and its feet come down exactly on the fossil prints.
import math { pi, tau }
import ../world/land { Land, mud_bottom, mud_top, pace }
import ../world/vector { Vector }
import ./anatomy { Anatomy, Joint, Leg, Limb, Tone }

// Each foot makes every other print, and is on the ground for this share of the time.
const cycle = pace * 2.0
const stance = 0.6

// A foot comes down when its hip is this far short of the print.
const step_ahead = cycle * stance / 2.0

const foot_lift = 17.0

// The far feet are on side 0, and the near ones on side 1, like the prints.
fn foot_position(land: Land, hip_x: F64, side: Int) -> Vector {
  cycles = (hip_x + step_ahead - F64(side) * pace) / cycle
  print = cycles.floor().to_int_clamped(-1000, 1000) * 2 + side
  swing = max(0.0, (cycles.floor_mod(1.0) - stance) / (1.0 - stance))
  eased = (1.0 - (swing * pi).cos()) / 2.0
  land.footprint(print).toward(land.footprint(print + 2), eased)
    - Vector { y: foot_lift * (swing * pi).sin() }
}

// With its hips at `x`, the creature has made every print up to here.
pub fn trail_end(anatomy: Anatomy, x: F64) -> F64 {
  x + anatomy.legs[anatomy.legs.size - 1].hip.at.x + step_ahead
}

// The creature with its hips at `x`, as limbs to draw from the farthest to the nearest.
pub fn pose(anatomy: Anatomy, land: Land, x: F64) -> List<Limb> {
  bob = 2.0 * (x / pace * tau).cos()
  origin = Vector { x, y: (mud_top + mud_bottom) / 2.0 + land.fold(x + 40.0) + bob }
  torso = Limb { joints: anatomy.spine, tone: :belly }
  back = Limb { joints: anatomy.spine.map(back_of), tone: :skin }
  body =
    (anatomy.crests + [torso, back] + spots_on(anatomy.spine)).map(limb => swayed(limb, origin))
  anatomy.legs.flat_map(leg => pose_leg(leg, land, origin, 0))
    + body
    + anatomy.legs.flat_map(leg => pose_leg(leg, land, origin, 1))
    + anatomy.features.map(limb => swayed(limb, origin))
}

// The skin covers all of the body but a strip along its underside.
fn back_of(joint: Joint) -> Joint {
  Joint { at: joint.at - Vector { y: joint.radius * 0.15 }, radius: joint.radius * 0.87 }
}

fn spots_on(spine: [Joint]) -> List<Limb> {
  var spots = List<Limb>()
  for i in 1..5 {
    for share in [0.0, 0.35, 0.7] {
      radius = spine[i].radius + (spine[i + 1].radius - spine[i].radius) * share
      at = spine[i].at.toward(spine[i + 1].at, share) - Vector { y: radius * (0.68 - share * 0.3) }
      spots.push(Limb { joints: [Joint { at, radius: radius * 0.12 }], tone: :shadow })
    }
  }

  spots
}

// A slow wave runs along the body, and is largest at the nose and the tip of the tail.
fn swayed(limb: Limb, origin: Vector) -> Limb {
  joints = limb.joints.map(joint => {
    sway = (origin.x / cycle * pi + joint.at.x / 130.0).sin() * (joint.at.x - 30.0).abs() / 30.0
    Joint { at: origin + joint.at + Vector { y: sway }, radius: joint.radius }
  })

  Limb { joints, tone: limb.tone }
}

fn pose_leg(leg: Leg, land: Land, origin: Vector, side: Int) -> List<Limb> {
  hip = origin + leg.hip.at
  sole = foot_position(land, hip.x, side)
  ankle = sole - Vector { x: leg.toe_length / 2.0, y: leg.ankle_radius * 0.5 }

  // The knee is pushed out by whatever length the leg has to spare.
  length = (-leg.hip.at.y + if side == 0 { -14.0 } else { 10.0 }) * (1.0 + leg.slack.abs())
  span = hip.distance_to(ankle)
  bend = max(0.0, length * length - span * span).sqrt() / 2.0 * leg.slack.sign()
  knee = hip.toward(ankle, 0.5) + (ankle - hip).quarter_turn() * (bend * 0.7 / span)
  heel = Joint { at: ankle, radius: leg.ankle_radius }
  toe = Joint { at: sole + Vector { x: leg.toe_length, y: -2.0 }, radius: leg.ankle_radius * 0.65 }
  joints: List<Joint> = [
    Joint { at: hip, radius: leg.hip.radius },
    Joint { at: knee, radius: leg.hip.radius * 0.3 + leg.ankle_radius * 0.6 },
    heel,
  ]

  tone = if side == 0 { Tone.shadow } else { Tone.skin }
  [Limb { joints, tone }, Limb { joints: [heel, toe], tone }]
}
