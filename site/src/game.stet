// The state of the game.
import ./rules/cliff { Cliff }
import ./rules/fault { Fault, Point }
import ./world/mountain { Mountain }
import ./world/site { Site }

const first_site = Site {
  name: "Thunder Gap",
  note: "",
  seed: 12,
  scenery: :canyon,
  species: :theropod,
  faults: [
    Fault { through: Point { x: 420, y: 430 }, lean: :steep_right, throw: 3 },
    Fault { through: Point { x: 500, y: 430 }, lean: :left, throw: -4 },
  ],
}

pub var mountain = Mountain(first_site)
pub var cliff = Cliff(first_site.faults)
