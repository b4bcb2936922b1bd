// Puts one frame together.
import browser
import ../history/anatomy { anatomy_of }
import ../history/gait { pose }
import ../world/land { marks_across, pace }
import ../world/mountain { Mountain }
import ../world/vector { Area, Vector }
import ./ancient { Ground }
import ./camera { Camera }
import ./cracks { Look, Tag, paint_arrows, paint_crack, paint_tag }
import ./creature { paint_creature, paint_ghost }
import ./dust { Puff }
import ./fossils { paint_footprint }
import ./guide { Guide }
import ./drawing { Pen, draw_at, fill_disc, frame }
import ./plates { Plates }
import ./rock { paint_shards, paint_trees }

pub data Walker { x: F64, opacity: F64, is_ghost: Bool = false }

// All that changes from one frame to the next. There's a slip and a look for each crack. The
// guide is only for the workshop, and the last three fields are only for the replay.
pub data Picture {
  slips: List<F64>,
  looks: List<Look>,
  drift: Vector = Vector {},
  tags: List<Tag> = [],
  arrows_on: Int? = none,
  puffs: List<Puff> = [],
  guide: Guide? = none,
  ground: Ground? = none,
  walker: Walker? = none,
  gilded_to: F64? = none,
}

// The rock goes on first, so that the cracks can be kept to it, and the sky is put in behind.
pub fn Picture.paint(self, pen: Pen, camera: Camera, mountain: Mountain, plates: Plates) {
  area = camera.area()
  zoom = (0.72 / camera.scale()).clamp(1.0, 2.0)
  frame(pen, area)
  pen.clear_rect(area.left, area.top, area.width(), area.height())
  draw_at(pen, @drift, () => @paint_land(pen, mountain, plates, zoom))
  pen.global_composite_operation = :destination_over
  plates.sky.stamp(pen)
  pen.global_composite_operation = :source_over
  draw_at(pen, @drift, () => {
    for puff in @puffs { puff.paint(pen, mountain, @slips) }
    if @arrows_on is some(crack) { paint_arrows(pen, mountain.site.faults[crack], zoom) }
    if @guide is some(guide) { guide.paint(pen, zoom) }
    for tag in @tags { paint_tag(pen, tag, zoom) }
    if @gilded_to is some(end) { paint_gilded_trail(pen, mountain, plates.mountain.area, end) }
    if @walker is some(walker) { walker.paint(pen, mountain) }
  })
}

fn Picture.paint_land(self, pen: Pen, mountain: Mountain, plates: Plates, zoom: F64) {
  area = plates.mountain.area
  if @ground is some(ground) {
    ground.paint(pen, mountain, plates)
    pen.global_composite_operation = :destination_over
    ground.paint_backdrop(pen, mountain, area)
    paint_trees(pen, mountain, area, @slips, ground.tree_growth())
  } else {
    paint_shards(pen, mountain, plates.mountain, @slips)
    pen.global_composite_operation = :source_atop
    @paint_cracks(pen, mountain, zoom)
    pen.global_composite_operation = :destination_over
    paint_trees(pen, mountain, area, @slips, 1.0)
  }
}

// The bolder looks go on top.
fn Picture.paint_cracks(self, pen: Pen, mountain: Mountain, zoom: F64) {
  for layer in [Look.mended, Look.plain, Look.unfair, Look.stuck, Look.loose, Look.fair] {
    for crack, look in @looks {
      if look == layer { paint_crack(pen, mountain, @slips, crack, look, zoom) }
    }
  }
}

// The prints light up one after another, and each flares as its turn comes.
fn paint_gilded_trail(pen: Pen, mountain: Mountain, area: Area, end: F64) {
  for number in marks_across(area, pace) {
    print = mountain.land.footprint(number)
    if print.x > end { return }
    age = min((end - print.x) / 150.0, 1.0)
    fill_disc(pen, print, 20.0 + 26.0 * age, "rgb(255 200 70 / {0.55 * (1.0 - age)})")
    paint_footprint(pen, mountain.site.species, print, "#e08a00")
  }
}

fn Walker.paint(self, pen: Pen, mountain: Mountain) {
  species = mountain.site.species
  limbs = pose(anatomy_of(species), mountain.land, @x)
  pen.global_alpha = @opacity
  if @is_ghost { paint_ghost(pen, limbs) } else { paint_creature(pen, species, limbs) }
}
