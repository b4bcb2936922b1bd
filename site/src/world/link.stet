// How a plan is written in a link: "m", its bytes in base64, a dot, and their checksum. The
// checksum comes last, so a link that's been cut short or mistyped doesn't pass for another
// cliff's.
//
// Links that people have shared depend on this form, and on the order of each variant's cases.
import codec
import crc { crc32 }
import ../rules/fault { Lean }
import ./land { Bedding }
import ./plan { Crossing, Name, Plan, Quake, Steps, Terrain }
import ./site { Scenery, Species }
import ./wild { WildSeed }

pub fn write_plan(plan: Plan) -> Text { seal(plan_bytes(plan)) }
pub fn read_plan(code: Str) -> Plan? { plan_from(try unseal(code)) }

fn seal(bytes: [u8]) -> Text {
  "m{codec.base64_with(bytes, codec.base64_url_safe)}.{crc32(0, bytes)}"
}

fn unseal(code: Str) -> List<u8>? {
  (body, some(checksum)) = (try code.strip_prefix("m")).cut('.') else return none
  bytes = try codec.from_base64_exact(body, codec.base64_url_safe)
  if checksum == "{crc32(0, bytes)}" { bytes } else { none }
}

// The terrain comes first, then the earthquakes, then a byte that starts none, and then the name.
const terrain_size = 6
const quake_size = 4
const end_of_quakes: u8 = 255

fn plan_bytes(plan: Plan) -> List<u8> {
  var bytes = terrain_bytes(plan.terrain)
  for quake in plan.quakes { bytes.extend(quake_bytes(quake)) }
  bytes.push(end_of_quakes)
  bytes.extend(plan.name)
  bytes
}

fn plan_from(bytes: [u8]) -> Plan? {
  if bytes.size < terrain_size { return none }
  terrain = try terrain_from(bytes[..terrain_size])
  var quakes = List<Quake>(), at = terrain_size
  while (try bytes.get(at)) != end_of_quakes {
    if bytes.size - at < quake_size { return none }
    quakes.push(try quake_from(bytes[at..at + quake_size]))
    at += quake_size
  }

  Plan { terrain, quakes, name: try Name.of(try bytes[at + 1..].utf8()) }
}

fn terrain_bytes(terrain: Terrain) -> List<u8> {
  [
    u8(terrain.seed / 65_536),
    u8(terrain.seed / 256 % 256),
    u8(terrain.seed % 256),
    u8(Int(terrain.scenery)),
    u8(Int(terrain.species)),
    u8(Int(terrain.bedding)),
  ]
}

fn terrain_from(bytes: [u8]) -> Terrain? {
  [high, middle, low, scenery, species, bedding] = bytes else return none
  Terrain {
    seed: try WildSeed.of(Int(high) * 65_536 + Int(middle) * 256 + low),
    scenery: try Scenery.all.get(scenery),
    species: try Species.all.get(species),
    bedding: try Bedding.all.get(bedding),
  }
}

// These are added to an earthquake's numbers, so that none is negative.
const x_bias = 2048
const steps_bias = 8

fn quake_bytes(quake: Quake) -> List<u8> {
  x = quake.x + x_bias
  [u8(Int(quake.lean)), u8(x / 256), u8(x % 256), u8(quake.steps + steps_bias)]
}

fn quake_from(bytes: [u8]) -> Quake? {
  [lean, high, low, steps] = bytes else return none
  Quake {
    x: try Crossing.of(Int(high) * 256 + low - x_bias),
    lean: try Lean.all.get(lean),
    steps: try Steps.of(Int(steps) - steps_bias),
  }
}
