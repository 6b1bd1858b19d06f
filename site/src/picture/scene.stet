// Draws a frame, from far to near.
import browser
import graphics { Frame, Texture }
import shading { black }
import ../world { World }
import ./flashes
import ./gravel { Gravel }
import ./guides
import ./lens { Lens }
import ./relief { Relief }
import ./sky
import ./slope_map { SlopeMap }
import ./stones

// A Scene keeps a texture, so it has to be made again if the GPU is lost.
pub type Scene { backdrop: Texture? = none }

pub fn Scene.new() -> Scene { Scene {} }

pub fn Scene.draw(edit self, world: World, canvas: HTMLCanvasElement, shows_slopes: Bool) {
  var frame = Frame(canvas)
  backdrop = @backdrop_for(frame)
  lens = Lens(world, frame.width, frame.height)
  relief = Relief(edit frame, world.moon, lens)
  gravel = Gravel(edit frame, world.moon, lens)
  slopes = if shows_slopes { some(SlopeMap(edit frame, world.moon)) } else { none }
  frame.render_to_screen(black, (edit pass) => {
    pass.camera = lens.camera
    pass.fill(pixel => backdrop.sample(pixel.uv).rgb())
    gravel.draw_haze(edit pass)
    guides.draw_balance_line(edit pass, world.moon, lens)
    relief.draw_soil(edit pass, lens, F32(world.moon.mass.reach))
    stones.draw(edit pass, relief, lens)
    if slopes is some(map) { map.draw(edit pass, lens, relief) }
    gravel.draw_grains(edit pass, lens, relief)
    flashes.draw(edit pass, world.flashes)
    if world.hand is some(hand) and hand.gesture is :spinning {
      guides.draw_wheel(edit pass, hand.at.to_f32(), F32(world.moon.spin.rate), lens)
    }
  })
}

fn Scene.backdrop_for(edit self, frame: Frame) -> Texture {
  if @backdrop is some(kept) and (kept.width, kept.height) == (frame.width, frame.height) {
    return kept
  }

  painted = sky.paint(frame.width, frame.height)
  @backdrop = painted
  painted
}
