// The four creatures. Each is built of limbs, and a limb is a smooth chain of discs. They face
// right, and the origin is on the ground below the hips.
import ../world/site { Species }
import ../world/vector { Vector }

pub data Joint { at: Vector, radius: F64 }

pub type Tone = skin | shadow | belly | crest | ivory | eye

pub data Limb { joints: List<Joint>, tone: Tone }

// `slack` is how much longer the leg is than it needs to be, which is negative for an elbow.
pub data Leg { hip: Joint, ankle_radius: F64, toe_length: F64, slack: F64 }

// The `crests` are drawn behind the body, and the `features` in front of it.
pub data Anatomy {
  spine: List<Joint>,
  legs: List<Leg>,
  crests: List<Limb> = [],
  features: List<Limb>,
}

fn joint(x: Int, height: Int, radius: Int) -> Joint {
  Joint { at: Vector { x: F64(x), y: F64(-height) }, radius: F64(radius) }
}

// Each joint is given by its x, its height and its radius.
fn chain(joints: [(Int, Int, Int)]) -> List<Joint> { joints.map(it => joint(it.0, it.1, it.2)) }

fn limb(tone: Tone, joints: [(Int, Int, Int)]) -> Limb { Limb { joints: chain(joints), tone } }

fn eye(x: Int, height: Int) -> List<Limb> {
  [limb(:ivory, [(x, height, 5)]), limb(:eye, [(x + 1, height, 3)])]
}

fn pillar(hip: Joint, slack: F64) -> Leg { Leg { hip, ankle_radius: 12.0, toe_length: 7.0, slack } }

pub fn anatomy_of(species: Species) -> Anatomy {
  match species {
    :sauropod => sauropod
    :theropod => theropod
    :stegosaur => stegosaur
    :ceratopsian => ceratopsian
  }
}

const sauropod = Anatomy {
  spine: chain([
    (-280, 128, 2), (-205, 106, 9), (-120, 114, 23), (-30, 132, 47), (45, 136, 55), (115, 146, 41),
    (170, 194, 23), (198, 258, 15), (224, 300, 13), (250, 306, 15), (274, 299, 10),
  ]),
  legs: [pillar(joint(-12, 118, 33), 0.04), pillar(joint(96, 120, 25), -0.03)],
  features: eye(250, 311) + [limb(:eye, [(258, 298, 1), (270, 295, 1), (282, 297, 1)])],
}

const theropod = Anatomy {
  spine: chain([
    (-260, 160, 2), (-175, 142, 12), (-88, 143, 27), (0, 148, 44), (60, 158, 42), (104, 190, 28),
    (134, 218, 30), (174, 217, 23), (204, 212, 18),
  ]),
  legs: [Leg { hip: joint(-2, 136, 36), ankle_radius: 8.0, toe_length: 20.0, slack: 0.12 }],
  crests: [limb(:shadow, [(132, 200, 19), (168, 178, 11), (200, 171, 7)])]
    + List.filled_by(5, i => limb(:ivory, [(166 + i * 11, 198, 4), (167 + i * 11, 185, 1)])),
  features: eye(150, 229) + [
    limb(:eye, [(210, 219, 2)]),
    limb(:shadow, [(78, 146, 9), (92, 122, 6), (110, 124, 4), (117, 116, 2)]),
  ],
}

fn plate(x: Int, height: Int, size: Int) -> Limb {
  limb(:crest, [
    (x, height - size, size / 2),
    (x + x / 30, height + size / 2, size),
    (x + x / 10, height + size * 2, 2),
  ])
}

const stegosaur = Anatomy {
  spine: chain([
    (-225, 112, 3), (-155, 102, 13), (-82, 110, 29), (0, 120, 53), (60, 108, 49), (120, 82, 27),
    (160, 68, 15), (188, 67, 15), (211, 60, 8),
  ]),
  legs: [pillar(joint(-8, 104, 33), 0.05), pillar(joint(88, 76, 21), -0.05)],
  crests: [
    plate(-150, 116, 9),
    plate(-118, 126, 13),
    plate(-80, 144, 17),
    plate(-36, 168, 21),
    plate(12, 177, 23),
    plate(58, 161, 20),
    plate(96, 134, 15),
    plate(126, 108, 11),
    plate(150, 87, 7),
    limb(:ivory, [(-208, 109, 4), (-240, 150, 1)]),
    limb(:ivory, [(-188, 106, 5), (-206, 156, 1)]),
  ],
  features: eye(191, 71),
}

const ceratopsian = Anatomy {
  spine: chain([
    (-190, 70, 2), (-126, 84, 14), (-62, 104, 33), (5, 112, 52), (70, 108, 50), (125, 100, 33),
  ]),
  legs: [pillar(joint(-10, 98, 33), 0.05), pillar(joint(90, 86, 25), -0.05)],
  crests: [limb(:ivory, [(180, 122, 6), (206, 152, 4), (234, 166, 1)])],
  features: [
    limb(:crest, [(152, 106, 30), (130, 150, 38)]),
    limb(:shadow, [(154, 106, 24), (134, 146, 27)]),
    limb(:ivory, [(212, 76, 13), (229, 66, 8), (233, 52, 1)]),
    limb(:ivory, [(206, 94, 7), (218, 120, 1)]),
    limb(:skin, [(164, 98, 31), (190, 86, 24), (210, 77, 16)]),
    limb(:ivory, [(176, 120, 7), (212, 140, 5), (250, 146, 1)]),
  ] + eye(180, 103),
}
