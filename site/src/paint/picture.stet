// Puts one frame together.
import browser
import ../world/mountain { Mountain }
import ../world/vector { Vector }
import ./camera { Camera }
import ./cracks { Look, Tag, paint_arrows, paint_crack, paint_tag }
import ./pen { Pen, draw_at, frame }
import ./plates { Plates }
import ./rock { paint_shards, paint_trees }

// All that changes from one frame to the next. There's a slip and a look for each crack.
pub data Picture {
  slips: List<F64>,
  looks: List<Look>,
  drift: Vector = Vector {},
  tags: List<Tag> = [],
  arrows_on: Int? = none,
}

pub fn Picture.paint(self, pen: Pen, camera: Camera, mountain: Mountain, plates: Plates) {
  area = camera.area()
  zoom = (0.72 / camera.scale()).clamp(1.0, 2.0)
  frame(pen, area)
  pen.clear_rect(area.left, area.top, area.width(), area.height())

  // The rock goes on first, so that the cracks can be kept to it, and the sky is put in behind.
  draw_at(pen, @drift, () => {
    paint_shards(pen, mountain, plates.mountain, @slips)
    pen.global_composite_operation = :source_atop
    @paint_cracks(pen, mountain, zoom)
    pen.global_composite_operation = :destination_over
    paint_trees(pen, mountain, plates.mountain.area, @slips, 1.0)
  })

  pen.global_composite_operation = :destination_over
  plates.sky.stamp(pen)
  pen.global_composite_operation = :source_over
  draw_at(pen, @drift, () => {
    if @arrows_on is some(crack) { paint_arrows(pen, mountain.site.faults[crack], zoom) }
    for tag in @tags { paint_tag(pen, tag, zoom) }
  })
}

// The bolder looks go on top.
fn Picture.paint_cracks(self, pen: Pen, mountain: Mountain, zoom: F64) {
  for layer in [Look.mended, Look.plain, Look.stuck, Look.loose] {
    for crack, look in @looks {
      if look == layer { paint_crack(pen, mountain, @slips, crack, look, zoom) }
    }
  }
}
