import ./made { plan_at, quake, seven_quakes, three_quakes }
import ./place { Place }

const zoes = plan_at(2, three_quakes, name: "Zoë's <b> & 山 #1?")

test "any plan reads back from its code" (plan: Plan) { expect read_plan(write_plan(plan)) == plan }

test "a code that's cut short anywhere isn't read" {
  code = write_plan(zoes)
  for size in 0..code.size { expect read_plan(code.first_bytes(size)) is none }
}

test "a code with any one character wrong isn't read" {
  code = write_plan(zoes)
  for at in 0..code.size {
    for typo in ["A", "m", "0", "7", "-", "."] {
      mistyped = code[..at] + typo + code[at + 1..]
      if mistyped != code { expect read_plan(mistyped) is none }
    }
  }
}

test "bytes with a good checksum are only read if they're just what a plan is written as" (
  at: u8,
  byte: u8,
  size: u8,
) {
  var bytes = plan_bytes(zoes)
  if at < bytes.size { bytes[at] = byte }
  bytes.truncate(size)
  if read_plan(seal(bytes)) is some(plan) { expect plan_bytes(plan) == bytes }
}

test "a code can't hold no steps, five steps or a name of 31 characters" {
  start: List<u8> = [0, 0, 12, 0, 1, 0, 3, 9, 44]
  (steps, letters, is_read) = each<(u8, Int, Bool)>(
    (12, 30, true),
    (4, 0, true),
    (8, 0, false),
    (13, 0, false),
    (3, 0, false),
    (12, 31, false),
  )

  bytes = start + [steps, 255] + List.filled(letters, u8('a'))
  expect (read_plan(seal(bytes)) is not none) == is_read
}

// This pins the links that people have shared. If it fails, don't copy in the new answer.
test "a made cliff's code opens the cliff that it has always opened" {
  code = "mAAAfAQAAAgmQCwUJ9AUDClgK_1pvw6sncyA8Yj4gJiDlsbEgIzE_.3140125322"
  expect write_plan(zoes) == code and Place.parse(code)?.site() == zoes.site()
  expect Lean.all.map(it => it.run) == [12, 9, 5, 0, -5, -9, -12]
  expect Scenery.all == [:canyon, :coast, :painted, :polar] and Bedding.all == [:varied, :repeating]
  expect Species.all == [:sauropod, :theropod, :stegosaur, :ceratopsian]
}

test "a well-formed code opens nothing if it has no earthquake, or one that would be refused" {
  quakes = each<List<Quake>>(
    [],
    [quake(200, :upright, 2), quake(800, :steep_right, 2)],
    [quake(300, :upright, 2), quake(500, :upright, 2), quake(700, :upright, 2)],
    seven_quakes + [quake(700, :left, 2)],
  )

  code = write_plan(plan_at(1, quakes))
  expect read_plan(code) is not none and Place.parse(code) is none
}
