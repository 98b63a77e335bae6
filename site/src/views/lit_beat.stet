// Measures where the chart's lit beat is, in pixels.
import page
import ../player

// Scrolling leaves room for the beat's outline, which is as in beat_chart.css.
const outline = 2.0

// It goes by whole pixels, so it misses its aim by less than this.
const slack = 1.0

// The room from the lit beat to each edge, which is negative where the beat sticks out.
data Room { to_box_top: F64, to_box_foot: F64, to_window_foot: F64 }

fn measure() -> Room? {
  box = try page.rect("#beats")
  lit = try page.rect("#beat-{player.position + 1}")
  (_, window_foot) = Window.size()
  foot = lit.y + lit.height
  Room {
    to_box_top: lit.y - box.y,
    to_box_foot: box.y + box.height - foot,
    to_window_foot: F64(window_foot) - foot,
  }
}

// How far the beat and its outline stick out below the chart's box. It's negative above it.
pub fn overhang() -> F64 {
  room = measure() else return 0.0
  if room.to_box_top < outline { return room.to_box_top - outline }
  max(outline - room.to_box_foot, 0.0)
}

// Whether scrolling the chart alone would leave it where it is.
pub fn is_settled_in_box() -> Bool { overhang().abs() < slack }

// Whether the beat itself shows, with or without its outline, and the pots do too. In a window
// that's too short for both, the beat is at its foot, and the sky is cut off.
pub fn is_in_sight_with_pots() -> Bool {
  stage = page.rect("#stage") else return false
  room = measure() else return false
  [room.to_box_top, room.to_box_foot, room.to_window_foot].all(gap => gap > -slack)
    and (stage.y > -slack or room.to_window_foot < outline + slack)
}
