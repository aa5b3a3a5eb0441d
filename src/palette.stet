// The colors. Red is kept for a jam.
import extra/tui { Color }
import ./geometry { Layer }

pub const backdrop = Color.rgb(14, 14, 18)
pub const pegboard = Color.rgb(30, 27, 26)
pub const text = Color.rgb(225, 220, 210)
pub const muted = Color.rgb(140, 135, 128)
pub const peg = Color.rgb(105, 98, 90)
pub const post = Color.rgb(150, 150, 160)
pub const cursor = Color.rgb(255, 255, 255)
pub const drive = Color.rgb(255, 255, 255)
pub const good = Color.rgb(110, 235, 130)
pub const wrong_hand = Color.rgb(255, 110, 190)
pub const outline = Color.rgb(180, 176, 168)
pub const refused = Color.rgb(200, 130, 230)
pub const jam = Color.rgb(255, 60, 50)
pub const jam_face = Color.rgb(90, 20, 18)

// A glint is the sign of a mesh, so no other dots may have its color, even on a terminal that has
// only 16. Symbols such as the cursor may.
pub const glint = Color.rgb(255, 255, 255)

// Brass at the back and steel in front. Meshed gears turn opposite ways, so a shade for each
// direction tells neighbors apart.
pub table metal(layer: Layer, is_clockwise: Bool) -> Color {
  :back  | true  => :rgb(255, 215, 95)
  :back  | false => :rgb(215, 155, 60)
  :front | true  => :rgb(140, 225, 255)
  :front | false => :rgb(90, 160, 245)
}

pub table face(layer: Layer) -> Color {
  :back  => :rgb(58, 45, 24)
  :front => :rgb(24, 48, 68)
}
