// The dust that the errands have left behind them.
import gpu
import graphics { RenderPass }
import shading { Quad, sin, smoothstep }
import ../dust { Mote }

// Draws each mote as a spot of this radius, which is small for a sparkle and large for its light.
pub fn draw(edit pass: RenderPass, motes: gpu.Buffer<Mote>, time: F32, radius: F32, strength: F32) {
  pass.draw_quads(
    motes,
    :add,
    mote => Quad.square(mote.at + mote.drift * (0.6 + mote.age(time).sqrt()), radius),
    (pixel, mote) => {
      spot = smoothstep(0.5, 0, (pixel.uv - 0.5).length())
      twinkle = 0.7 + 0.3 * sin(time * 9 + mote.drift.x * 50)
      mote.color.with_alpha(spot * spot * twinkle * (1 - mote.age(time)).powi(2) * strength)
    },
  )
}
