// Puts one frame together.
import browser
import ../world/mountain { Mountain }
import ./camera { Camera }
import ./pen { Pen, frame }
import ./plates { Plates }
import ./rock { paint_shards, paint_trees }

pub fn paint_picture(pen: Pen, camera: Camera, mountain: Mountain, plates: Plates, slips: [F64]) {
  area = camera.area()
  frame(pen, area)
  pen.clear_rect(area.left, area.top, area.width(), area.height())
  paint_shards(pen, mountain, plates.mountain, slips)

  // The rock goes on first, so that what's drawn on it can be kept off the sky.
  pen.global_composite_operation = :destination_over
  paint_trees(pen, mountain, plates.mountain.area, slips, 1.0)
  plates.sky.stamp(pen)
  pen.global_composite_operation = :source_over
}
