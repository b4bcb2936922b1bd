// Draws the mountain in pieces, with each shard where the slips have taken it.
import browser
import ../world/land { marks_across }
import ../world/noise { noise, noise_between }
import ../world/mountain { Mountain }
import ../world/vector { Area, Vector }
import ./palette { palette_of }
import ./drawing { Pen, Plate, draw_at, fill, trace_line }

pub fn paint_shards(pen: Pen, mountain: Mountain, plate: Plate, slips: [F64]) {
  // Clipped shards leave a hairline where they meet, and a whole cliff mustn't have one.
  if slips.all(slip => slip == 0.0) {
    plate.stamp(pen)
    return
  }

  for shard in mountain.shards {
    draw_at(pen, shard.shift(mountain.site.faults, slips), () => {
      trace_line(pen, shard.edges.map(edge => edge.line.from))
      pen.clip()
      plate.stamp(pen)
    })
  }
}

// Each tree rides on the shard that it's rooted in. `growth` runs from 0 to 1.
pub fn paint_trees(pen: Pen, mountain: Mountain, area: Area, slips: [F64], growth: F64) {
  seed = mountain.land.seed
  pen.begin_path()
  for mark in marks_across(area, 15.0) {
    x = (F64(mark) + noise(seed + 20, mark)) * 15.0
    root = Vector { x, y: mountain.land.skyline(x) + 3.0 }
    is_in_grove = noise(seed + 21, mark.floor_div(4)) < 0.55 and root.y > 150.0
    if is_in_grove {
      height = noise_between(seed + 22, mark, 15.0, 31.0) * growth
      add_pine(pen, mountain.place(root, slips), height)
    }
  }

  fill(pen, palette_of(mountain.site.scenery).tree)
}

fn add_pine(pen: Pen, root: Vector, height: F64) {
  for (base, tip, spread) in [(0.0, 0.6, 0.28), (0.3, 0.82, 0.22), (0.56, 1.0, 0.15)] {
    pen.move_to(root.x - spread * height, root.y - base * height)
    pen.line_to(root.x, root.y - tip * height)
    pen.line_to(root.x + spread * height, root.y - base * height)
  }
}
