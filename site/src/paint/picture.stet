// Paints a whole scene, from the tray upward.
import browser
import ../rules/scene { Scene, Sprite }
import ./marks { paint_halo, paint_number, paint_pick, paint_place, paint_trail, paint_verdict }
import ./napkins { paint_napkin }
import ./shapes { Pen }
import ./pieces { paint_piece }
import ./tray { lean, paint_meltwater, paint_tray }

// The canvas is a square this many millimeters wide, with the tray in its middle.
pub const picture_mm = 560.0

// The bare tray is slow to paint and never changes, so it's kept as a picture of its own.
pub fn paint_backdrop(backdrop: HTMLCanvasElement) {
  pen = backdrop.get_context("2d") else return
  begin(pen, backdrop.width)
  paint_tray(pen)
}

// Wipes the canvas, and has the pen measure in millimeters from its middle.
fn begin(pen: Pen, pixels: Int) {
  pen.reset_transform()
  pen.clear_rect(0, 0, pixels, pixels)
  pen.scale(F64(pixels) / picture_mm, F64(pixels) / picture_mm)
  pen.translate(picture_mm / 2.0, picture_mm / 2.0)
  pen.line_cap = :round
  pen.line_join = :round
  pen.font = "bold 11.5px system-ui, sans-serif"
  pen.text_align = :center
}

pub fn paint_scene(pen: Pen, scene: Scene, backdrop: HTMLCanvasElement) {
  begin(pen, backdrop.width)
  lean(pen, scene.tilt)
  pen.draw_image(backdrop, -picture_mm / 2.0, -picture_mm / 2.0, picture_mm, picture_mm)
  paint_meltwater(pen, scene.tilt)
  for track in scene.tracks { paint_trail(pen, track) }
  for pin in scene.pins { paint_place(pen, pin) }

  paint_pieces(pen, scene.sprites)
  for napkin in scene.napkins { paint_napkin(pen, napkin, scene.are_napkins_sheer) }
  for track in scene.tracks { paint_halo(pen, track) }
  for track in scene.tracks { paint_verdict(pen, track) }
  for pin in scene.pins { paint_number(pen, pin) }
}

// A diamond that's in plain sight goes on top, since it may be in the air.
fn paint_pieces(pen: Pen, sprites: [Sprite]) {
  for sprite in sprites.sorted_by(sprite => sprite.look.gem > 0.0) {
    paint_piece(pen, sprite)
    if sprite.is_picked { paint_pick(pen, sprite.pose.position) }
  }
}
