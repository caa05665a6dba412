// Paints the pieces that are being drawn or pointed at, in blue over the building.
import gpu
import graphics as g
import shading { Rgba, Vec2, rgb, saturate, vec2 }
import ./piece { Piece }
import ./shapes

pub fn draw(edit pass: g.RenderPass, pieces: [Piece]) {
  pass.draw_quads(
    gpu.Buffer.of(pieces),
    :alpha,
    piece => piece.bounds(),
    (pixel, piece) => color_at(piece, pixel.position_2d()),
  )
}

// Slopes that face up and to the left are paler, which is enough to show the shape.
fn color_at(piece: Piece, at: Vec2) -> Rgba? {
  here = try shapes.profile(piece, at)
  rise = here.height - (shapes.profile(piece, at - vec2(0.4, 0.6))?.height else -9)
  rgb(0.01, 0.1, 0.45).mix(rgb(0.45, 0.7, 1), saturate(0.2 + rise * 0.5)).with_alpha(0.8)
}
