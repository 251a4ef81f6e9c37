// Paints a whole scene, from the tray upward.
import browser
import ../rules/scene { Scene }
import ./marks { paint_ring }
import ./napkins { paint_napkin }
import ./shapes { Pen }
import ./pieces { paint_piece }
import ./tray { lean, paint_tray }

// The canvas is a square this many millimeters wide, with the tray in its middle.
pub const picture_mm = 560.0

pub fn paint_scene(pen: Pen, scene: Scene, pixels: Int) {
  pen.reset_transform()
  pen.clear_rect(0, 0, pixels, pixels)
  pen.scale(F64(pixels) / picture_mm, F64(pixels) / picture_mm)
  pen.translate(picture_mm / 2.0, picture_mm / 2.0)
  pen.line_cap = :round
  pen.line_join = :round

  lean(pen, scene.tilt)
  paint_tray(pen, scene.tilt)
  for sprite in scene.sprites {
    if sprite.look.gem == 0.0 { paint_piece(pen, sprite) }
  }

  // A diamond that's in plain sight goes on top, since it may be in the air.
  for sprite in scene.sprites {
    if sprite.look.gem > 0.0 { paint_piece(pen, sprite) }
  }

  for sprite in scene.sprites {
    if sprite.ring is some(ring) { paint_ring(pen, sprite.pose.position, ring) }
  }

  for napkin in scene.napkins { paint_napkin(pen, napkin) }
}
