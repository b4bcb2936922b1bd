// The mountain as it was before it broke: its layers, its skyline, and the trail inside it.
import math { tau }
import ./noise { noise, noise_between, zigzag }
import ./vector { Area, Vector }

// The part of the cliff that every screen shows. A wider or a taller one shows more around it.
pub const section = Area { left: 0.0, top: 0.0, right: 1000.0, bottom: 680.0 }

// The creature crossed a bed of mud, and left a print every `pace`, with its left and right feet
// in turn.
pub const mud_top = 404.0
pub const mud_bottom = 466.0
pub const pace = 58.0

pub const highest_bed = 40.0
pub const granite_top = 690.0

pub type Rock = sandstone | shale | limestone | gravel | dunes | mud | granite

// `tint` counts round the colors of whichever scenery the cliff is painted in.
pub data Bed { top: F64, rock: Rock, tint: Size }

// Beds that repeat can be lined up in more than one way, and only the trail tells which is right.
pub type Bedding = varied | repeating

// The beds are in order from the top down.
pub data Land { seed: Int, beds: List<Bed> }

pub fn Land.new(seed: Int, bedding: Bedding) -> Land {
  var beds = beds_between(seed, bedding, highest_bed, mud_top)

  // Tints 1 and 4 are dark, and having them on each side makes the pale mud stand out.
  if bedding == :varied {
    for i in 0..beds.size { beds[i].tint = beds.size - i }
  }

  beds.push(Bed { top: mud_top, rock: :mud, tint: 0 })
  beds.append(beds_between(seed, bedding, mud_bottom, granite_top))
  beds.push(Bed { top: granite_top, rock: :granite, tint: 0 })
  Land { seed, beds }
}

const sediments: List<Rock> = [:sandstone, :shale, :limestone, :dunes, :shale, :gravel]

// These add up to three steps of a steep fault.
const repeating_thicknesses = [34.0, 14.0, 24.0]

fn beds_between(seed: Int, bedding: Bedding, top: F64, bottom: F64) -> List<Bed> {
  var beds = List<Bed>(), y = top
  while y < bottom - 10.0 {
    number = beds.size + y.to_int_clamped(0, 1000)
    if bedding == :repeating {
      turn = beds.size % 3
      beds.push(Bed { top: y, rock: sediments[turn], tint: turn })
      y += repeating_thicknesses[turn]
    } else {
      is_thin = beds.size % 3 == 1
      pick = (noise(seed + 1, number) * 6.0).to_int_clamped(0, 5)
      beds.push(Bed {
        top: y,
        rock: if is_thin { :shale } else { sediments[pick] },
        tint: 4 + beds.size,
      })

      y += noise_between(seed, number, 1.0, 1.9) * if is_thin { 10.0 } else { 26.0 }
    }
  }

  beds
}

// All the beds rise and fall together, in one gentle fold.
pub fn Land.fold(self, x: F64) -> F64 {
  13.0 * (x / 150.0 + noise(@seed, 1) * tau).sin() + 4.0 * (x / 61.0 + noise(@seed, 2) * tau).sin()
}

// The height of the ground: one summit, with a lower one on each side, among foothills.
pub fn Land.skyline(self, x: F64) -> F64 {
  middle = noise_between(@seed, 3, 430.0, 590.0)
  summits = [
    peak(x, middle, 178.0),
    peak(x, middle - noise_between(@seed, 4, 200.0, 300.0), noise_between(@seed, 5, 85.0, 130.0)),
    peak(x, middle + noise_between(@seed, 6, 200.0, 300.0), noise_between(@seed, 7, 85.0, 130.0)),
  ]

  crags = 9.0 * zigzag(@seed + 2, x, 70.0) + 4.0 * zigzag(@seed + 3, x, 20.0)
  272.0 - max(summits[0], max(summits[1], summits[2])) + crags
}

fn peak(x: F64, at: F64, height: F64) -> F64 { height * (-((x - at).abs() / 270.0).pow(1.1)).exp() }

pub fn Land.is_rock(self, home: Vector) -> Bool { home.y >= @skyline(home.x) }

// The prints are numbered from the section's left edge. The even ones are the far foot's.
pub fn Land.footprint(self, number: Int) -> Vector {
  x = F64(number) * pace
  Vector { x, y: mud_top + @fold(x) + if number.floor_mod(2) == 0 { 19.0 } else { 43.0 } }
}

// The numbers of the marks that fall across an area, if there's one every `spacing`.
pub fn marks_across(area: Area, spacing: F64) -> List<Int> {
  first = (area.left / spacing).floor().to_int_clamped(-10_000, 10_000)
  last = (area.right / spacing).ceil().to_int_clamped(first, 10_000)
  List.filled_by(last - first + 1, i => first + i)
}

test "the beds are in order, and the trail is buried in the mud" (seed: u32, bedding: Bedding) {
  land = Land(seed, bedding)
  for i in 1..land.beds.size { expect land.beds[i].top >= land.beds[i - 1].top + 10.0 }
  for number in marks_across(section, pace) {
    print = land.footprint(number)
    expect mud_top + 15.0 < print.y - land.fold(print.x) < mud_bottom - 15.0
    expect land.is_rock(print - Vector { y: 100.0 })
  }
}
