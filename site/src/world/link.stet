// How a plan is written in a link: "m", its bytes in base64, a dot, and their checksum. The
// checksum comes last, so a link that's been cut short or mistyped doesn't pass for another
// cliff's.
//
// Links that people have shared depend on this form, and on the order of each variant's cases.
import codec
import crc { crc32 }
import ../rules/fault { Lean }
import ./land { Bedding }
import ./plan { Crossing, Name, Plan, Quake, Steps, Terrain }
import ./site { Scenery, Species }
import ./wild { WildSeed }

pub fn write_plan(plan: Plan) -> Text {
  claim result.starts_with("m")

  seal(plan_bytes(plan))
}

pub fn read_plan(code: Str) -> Plan? { plan_from(try unseal(code)) }

pub proof fn a_plan_reads_back(plan: Plan) {
  claim read_plan(write_plan(plan)) == plan

  a_seal_opens(plan_bytes(plan))
  plan_bytes_read_back(plan)
}

proof fn a_seal_opens(bytes: [u8]) {
  claim unseal(seal(bytes)) == bytes

  codec.base64_round_trip(bytes, codec.base64_url_safe)
}

proof fn plan_bytes_read_back(plan: Plan) { claim plan_from(plan_bytes(plan)) == plan }

pub proof fn a_cut_code_is_not_read(plan: Plan, cut: Str) {
  require write_plan(plan).starts_with(cut) and cut != write_plan(plan)
  claim read_plan(cut) is none
}

fn seal(bytes: [u8]) -> Text {
  "m{codec.base64_with(bytes, codec.base64_url_safe)}.{crc32(0, bytes)}"
}

fn unseal(code: Str) -> List<u8>? {
  (body, some(checksum)) = (try code.strip_prefix("m")).cut('.') else return none
  bytes = try codec.from_base64_exact(body, codec.base64_url_safe)
  if checksum == "{crc32(0, bytes)}" { bytes } else { none }
}

// The terrain comes first, then the earthquakes, then a byte that starts none, and then the name.
const terrain_size = 6
const quake_size = 4
const end_of_quakes: u8 = 255

fn plan_bytes(plan: Plan) -> List<u8> {
  concat([terrain_bytes(plan.terrain), quakes_bytes(plan.quakes), plan.name])
}

fn plan_from(bytes: [u8]) -> Plan? {
  if bytes.size < terrain_size { return none }
  terrain = try terrain_from(bytes[..terrain_size])
  quakes = try quakes_from(bytes[terrain_size..])
  name = try bytes[terrain_size + quakes.size * quake_size + 1..].utf8()
  Plan { terrain, quakes, name: try Name.of(name) }
}

spec fn begins_with(bytes: [u8], quakes: [Quake]) -> Bool {
  bytes.size >= quakes.size * 4 and every i in 0..quakes.size {
    bytes[i * 4] != end_of_quakes and quake_at(bytes, i * 4) == quakes[i]
  }
}

fn quakes_bytes(quakes: [Quake]) -> List<u8> {
  claim begins_with(result, quakes)
  claim result.size == quakes.size * 4 + 1 and result[quakes.size * 4] == end_of_quakes

  var bytes = List<u8>()
  for i, quake in quakes {
    invariant bytes.size == i * 4 and begins_with(bytes, quakes[..i])

    x = quake.x + x_bias
    bytes.extend([u8(Int(quake.lean)), u8(x / 256), u8(x % 256), u8(quake.steps + steps_bias)])
  }

  bytes.push(end_of_quakes)
  bytes
}

fn quakes_from(bytes: [u8]) -> List<Quake>? {
  claim if result is some(found) { found.size * 4 < bytes.size }
  claim every written: List<Quake> {
    if begins_with(bytes, written) and bytes.get(written.size * 4) == end_of_quakes {
      result == written
    }
  }

  var quakes = List<Quake>()
  while (try bytes.get(quakes.size * quake_size)) != end_of_quakes {
    invariant every written: List<Quake> {
      if begins_with(bytes, written) and bytes.get(written.size * 4) == end_of_quakes {
        quakes.size <= written.size and quakes == written[..quakes.size]
      }
    }

    quakes.push(try quake_at(bytes, quakes.size * quake_size))
  }

  quakes
}

fn terrain_bytes(terrain: Terrain) -> List<u8> {
  claim result.size == terrain_size and terrain_from(result) == terrain

  [
    u8(terrain.seed / 65_536),
    u8(terrain.seed / 256 % 256),
    u8(terrain.seed % 256),
    u8(Int(terrain.scenery)),
    u8(Int(terrain.species)),
    u8(Int(terrain.bedding)),
  ]
}

fn terrain_from(bytes: [u8]) -> Terrain? {
  [high, middle, low, scenery, species, bedding] = bytes else return none
  Terrain {
    seed: try WildSeed.of(Int(high) * 65_536 + Int(middle) * 256 + low),
    scenery: try Scenery.all.get(scenery),
    species: try Species.all.get(species),
    bedding: try Bedding.all.get(bedding),
  }
}

// These are added to an earthquake's numbers, so that none is negative.
const x_bias = 2048
const steps_bias = 8

fn quake_at(bytes: [u8], at: Int) -> Quake? {
  Quake {
    lean: try Lean.all.get(try bytes.get(at)),
    x: try Crossing.of(Int(try bytes.get(at + 1)) * 256 + (try bytes.get(at + 2)) - x_bias),
    steps: try Steps.of(Int(try bytes.get(at + 3)) - steps_bias),
  }
}
