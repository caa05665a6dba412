// Paints the differences between two walls over the current one.
import gpu
import graphics as g
import shading { Quad, Rgba, srgb }
import ./differences { Change }
import ./elevation
import ./grid

// Color-blind people can tell orange from blue. The key in style.css has them
// too.
const more_color = srgb(0xff5a1f)
const less_color = srgb(0x1aa3ff)

pub fn draw(edit pass: g.RenderPass, tints: [Change]) {
  cells = gpu.Buffer.of(tints)
  pass.draw_quads(
    gpu.Buffer.of([elevation.size]),
    :alpha,
    size => Quad.rectangle(size / 2, size, 0),
    (pixel, _) => {
      at = pixel.position_2d()
      x = at.x.to_int_clamped(0, grid.columns - 1)
      y = at.y.to_int_clamped(0, grid.rows - 1)
      color_of(cells.items()[grid.cell_at(x, y)])
    },
  )
}

fn color_of(tint: Change) -> Rgba? {
  match tint {
    :alike => none
    :more => more_color.with_alpha(0.65)
    :less => less_color.with_alpha(0.65)
  }
}
