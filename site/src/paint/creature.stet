// Draws a creature, in the flesh or as a ghost.
import browser
import ../history/anatomy { Joint, Limb, Tone }
import ../world/site { Species }
import ./drawing { Pen, add_oval, fill, stroke }

table Hide | skin: Str | shadow: Str | belly: Str | crest: Str {
  slate    | "#8490cc" | "#5b639e"   | "#e0dcef"  | "#8490cc"
  moss     | "#6f9a4c" | "#4a7038"   | "#e3e2a6"  | "#6f9a4c"
  teal     | "#3f9683" | "#286a62"   | "#d5e6b8"  | "#f08a4b"
  ochre    | "#cf8a3f" | "#9c5d2e"   | "#f5dba4"  | "#c8463c"
}

table hide_of(species: Species) -> Hide {
  :sauropod    => :slate
  :theropod    => :moss
  :stegosaur   => :teal
  :ceratopsian => :ochre
}

fn Hide.color(self, tone: Tone) -> Str {
  match tone {
    :skin => @skin
    :shadow => @shadow
    :belly => @belly
    :crest => @crest
    :ivory => "#fff6e0"
    :eye => "#1c1016"
  }
}

pub fn paint_creature(pen: Pen, species: Species, limbs: [Limb]) {
  paint_silhouette(pen, limbs, 2.0, "#22161c")
  for limb in limbs {
    paint_silhouette(pen, [limb], 0.0, hide_of(species).color(limb.tone))
  }
}

pub fn paint_ghost(pen: Pen, limbs: [Limb]) {
  paint_silhouette(pen, limbs, 11.0, "rgb(150 235 255 / 0.2)")
  paint_silhouette(pen, limbs, 2.5, "rgb(20 120 170 / 0.6)")
  paint_silhouette(pen, limbs, 0.0, "rgb(215 248 255 / 0.72)")
  paint_silhouette(pen, limbs.filter(limb => limb.tone == :eye), 0.0, "rgb(10 60 90 / 0.9)")
}

// The limbs are filled as one shape, so a color that can be seen through is even all over.
fn paint_silhouette(pen: Pen, limbs: [Limb], swell: F64, color: Str) {
  pen.begin_path()
  for limb in limbs {
    joints = smoothed(smoothed(smoothed(limb.joints)))
    for i, joint in joints {
      add_oval(pen, joint.at, joint.radius + swell, joint.radius + swell)
      if i > 0 { add_link(pen, joints[i - 1], joint, swell) }
    }
  }

  fill(pen, color)
}

// This goes round the same way as an oval does, or their overlap would be left as a hole.
fn add_link(pen: Pen, from: Joint, to: Joint, swell: F64) {
  across = (to.at - from.at).quarter_turn() / max(from.at.distance_to(to.at), 0.001)
  (near, far) = (across * (from.radius + swell), across * (to.radius + swell))
  pen.move_to(from.at.x + near.x, from.at.y + near.y)
  for corner in [to.at + far, to.at - far, from.at - near] { pen.line_to(corner.x, corner.y) }
  pen.close_path()
}

// Cuts each corner of a chain, and keeps its ends.
fn smoothed(joints: [Joint]) -> List<Joint> {
  if joints.size < 3 { return joints }
  var cut: List<Joint> = [joints[0]]
  for i in 1..joints.size - 1 {
    cut.push(between(joints[i], joints[i - 1]))
    cut.push(between(joints[i], joints[i + 1]))
  }

  cut + [joints[joints.size - 1]]
}

fn between(near: Joint, far: Joint) -> Joint {
  Joint { at: near.at.toward(far.at, 0.25), radius: near.radius * 0.75 + far.radius * 0.25 }
}
