import ../world/land { marks_across, section }
import ../world/site { Species }
import ./anatomy { anatomy_of }

test "a creature always has a foot on a print, and never one on a print that isn't there yet" (
  species: Species,
) {
  (land, anatomy) = (Land(7, :varied), anatomy_of(species))
  prints = marks_across(section.grown_by(400.0), pace).map(number => land.footprint(number))
  for step in 0..1000 {
    x = F64(step) + 0.5
    for leg in anatomy.legs {
      feet = [0, 1].map(side => foot_position(land, x + leg.hip.at.x, side))
      planted = feet.filter(foot => prints.has(foot))
      expect not planted.is_empty() and planted.all(foot => foot.x <= trail_end(anatomy, x))
    }
  }
}

test "a print appears just as a foot comes down on it" (species: Species) {
  (land, anatomy) = (Land(7, :varied), anatomy_of(species))
  for number in 0..20 {
    x = land.footprint(number).x - trail_end(anatomy, 0.0) + 0.01
    hip_x = x + anatomy.legs[anatomy.legs.size - 1].hip.at.x
    expect foot_position(land, hip_x, number % 2) == land.footprint(number)
    expect foot_position(land, hip_x - 5.0, number % 2) != land.footprint(number)
  }
}
