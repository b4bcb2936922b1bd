// The expedition: nine cliffs, in the order that they're meant to be played.
import ../rules/fault { Fault, Lean, Point, Slip }
import ./site { Site }

fn quake(x: Int, y: Int, lean: Lean, throw: Slip) -> Fault {
  Fault { through: Point { x, y }, lean, throw }
}

pub const charted: List<Site> = [
  Site {
    name: "Thunder Gap",
    note: "The footprints stop dead at a crack. Drag the rock along it until the stripes line up.",
    seed: 12,
    scenery: :canyon,
    species: :theropod,
    faults: [quake(530, 430, :steep_right, 3)],
  },
  Site {
    name: "Crossbones Cove",
    note: "One crack has cut the other. Touch the straight crack first, then drag the rock along it.",
    seed: 31,
    scenery: :coast,
    species: :sauropod,
    faults: [quake(400, 430, :steep_right, 3), quake(500, 430, :left, -3)],
  },
  Site {
    name: "Three Widows",
    note: "Three earthquakes, one after another. Each crack that you mend straightens the next.",
    seed: 8,
    scenery: :painted,
    species: :stegosaur,
    faults: [
      quake(330, 420, :right, -3), quake(520, 420, :steep_left, -2),
      quake(610, 410, :shallow_right, 3),
    ],
  },
  Site {
    name: "Giant's Stair",
    note: "Cracks that run side by side never cut each other, so they can be undone in either order.",
    seed: 45,
    scenery: :polar,
    species: :ceratopsian,
    faults: [
      quake(350, 430, :steep_right, 2), quake(650, 430, :steep_right, 3),
      quake(500, 450, :shallow_left, 2),
    ],
  },
  Site {
    name: "Liar's Ledge",
    note: "These stripes repeat, so they line up in more than one way. Trust the footprints.",
    seed: 26,
    scenery: :canyon,
    species: :sauropod,
    bedding: :repeating,
    faults: [
      quake(380, 440, :steep_left, 3), quake(520, 440, :shallow_right, -2),
      quake(640, 430, :steep_right, 4),
    ],
  },
  Site {
    name: "Gannet Head",
    note: "Follow each crack all the way with your eye. Even a small jog means that it's older.",
    seed: 58,
    scenery: :coast,
    species: :stegosaur,
    faults: [
      quake(320, 440, :steep_right, 3),
      quake(470, 450, :shallow_left, -2),
      quake(690, 430, :upright, -3),
      quake(520, 420, :shallow_right, 1),
    ],
  },
  Site {
    name: "The Harlequin",
    note: "Five faults have shuffled this hill like a pack of cards.",
    seed: 73,
    scenery: :painted,
    species: :ceratopsian,
    faults: [
      quake(530, 476, :shallow_right, 3),
      quake(567, 402, :right, 2),
      quake(700, 427, :shallow_left, -3),
      quake(399, 451, :upright, -3),
      quake(323, 439, :steep_left, 3),
    ],
  },
  Site {
    name: "Midnight Wall",
    note: "Six faults, and stripes that repeat. Look before you touch.",
    seed: 90,
    scenery: :polar,
    species: :theropod,
    bedding: :repeating,
    faults: [
      quake(509, 477, :steep_right, 3),
      quake(207, 396, :shallow_right, 2),
      quake(419, 462, :upright, 2),
      quake(615, 462, :shallow_left, 3),
      quake(547, 384, :left, 4),
      quake(650, 381, :right, -3),
    ],
  },
  Site {
    name: "The Broken Mountain",
    note: "Seven earthquakes left hardly one stone in its place. Put them all back.",
    seed: 9,
    scenery: :canyon,
    species: :sauropod,
    faults: [
      quake(481, 408, :left, -2),
      quake(554, 437, :shallow_left, 3),
      quake(341, 400, :steep_left, 3),
      quake(229, 383, :steep_right, -3),
      quake(736, 474, :shallow_right, 3),
      quake(782, 465, :upright, 4),
      quake(754, 409, :steep_right, -2),
    ],
  },
]
