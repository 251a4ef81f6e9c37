// Paints a whole scene, from the tray upward.
import browser
import ../rules/scene { Scene }
import ./marks { paint_ring }
import ./napkins { paint_napkin }
import ./shapes { Pen }
import ./pieces { paint_piece }
import ./tray { lean, paint_meltwater, paint_tray }

// The canvas is a square this many millimeters wide, with the tray in its middle.
pub const picture_mm = 560.0

// The bare tray is slow to paint and never changes, so it's kept as a picture of its own.
pub fn paint_backdrop(backdrop: HTMLCanvasElement) {
  pen = backdrop.get_context("2d") else return
  begin(pen, backdrop.width)
  paint_tray(pen)
}

// Wipes the canvas, and has the pen measure in millimeters from its middle.
fn begin(pen: Pen, pixels: Int) {
  pen.reset_transform()
  pen.clear_rect(0, 0, pixels, pixels)
  pen.scale(F64(pixels) / picture_mm, F64(pixels) / picture_mm)
  pen.translate(picture_mm / 2.0, picture_mm / 2.0)
  pen.line_cap = :round
  pen.line_join = :round
}

pub fn paint_scene(pen: Pen, scene: Scene, backdrop: HTMLCanvasElement) {
  begin(pen, backdrop.width)
  lean(pen, scene.tilt)
  pen.draw_image(backdrop, -picture_mm / 2.0, -picture_mm / 2.0, picture_mm, picture_mm)
  paint_meltwater(pen, scene.tilt)
  for sprite in scene.sprites {
    if sprite.look.gem == 0.0 { paint_piece(pen, sprite) }
  }

  // A diamond that's in plain sight goes on top, since it may be in the air.
  for sprite in scene.sprites {
    if sprite.look.gem > 0.0 { paint_piece(pen, sprite) }
  }

  for sprite in scene.sprites {
    if sprite.ring is some(ring) { paint_ring(pen, sprite.pose.position, ring) }
  }

  for napkin in scene.napkins { paint_napkin(pen, napkin) }
}
