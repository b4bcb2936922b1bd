// The parts of the picture that are slow to paint, and only change with the site or the window.
import browser
import ../world/land { marks_across, pace }
import ../world/mountain { Mountain }
import ../world/vector { Area }
import ./beds { paint_beds }
import ./camera { Camera }
import ./fossils { paint_footprint, paint_small_fossils, print_color }
import ./palette { palette_of }
import ./drawing { Pen, Plate, paint_plate, stroke, trace_below, trace_curve }
import ./sky { paint_sky }

// Rock from this far outside the canvas can be slid into view.
const margin = 380.0

// `beds` is all the rock that was ever laid down, and `mountain` is what the weather left of it.
pub data Plates { sky: Plate, beds: Plate, mountain: Plate }

pub fn Plates.new(mountain: Mountain, camera: Camera) -> Plates {
  (land, palette) = (mountain.land, palette_of(mountain.site.scenery))
  sky_area = camera.area().grown_by(10.0)
  rock_area = Area { ..camera.area().grown_by(margin), top: 0.0 }

  // Phones refuse a canvas of much over ten million pixels.
  sharpest = (9e6 / (rock_area.width() * rock_area.height())).sqrt()
  resolution = min(camera.scale() * camera.density, sharpest)
  beds = paint_plate(rock_area, resolution, pen => {
    paint_beds(pen, land, palette, rock_area)
    paint_small_fossils(pen, land, rock_area)
  })

  Plates {
    sky: paint_plate(sky_area, resolution, pen => paint_sky(pen, land.seed, palette, sky_area)),
    mountain: paint_plate(rock_area, resolution, pen => paint_mountain(pen, mountain, beds)),
    beds,
  }
}

pub fn Plates.canvases(self) -> List<HTMLCanvasElement> {
  [@sky.canvas, @beds.canvas, @mountain.canvas]
}

fn paint_mountain(pen: Pen, mountain: Mountain, beds: Plate) {
  land = mountain.land
  trace_below(pen, beds.area, x => land.skyline(x))
  pen.clip()
  beds.stamp(pen)
  for number in marks_across(beds.area, pace) {
    paint_footprint(pen, mountain.site.species, land.footprint(number), print_color)
  }

  trace_curve(pen, beds.area, x => land.skyline(x))
  stroke(pen, "rgb(25 10 20 / 0.07)", 44.0)
  stroke(pen, "rgb(25 10 20 / 0.16)", 20.0)
  stroke(pen, palette_of(mountain.site.scenery).turf, 13.0)
}
