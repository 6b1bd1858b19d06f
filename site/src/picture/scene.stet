// Draws a frame, from far to near.
import browser
import graphics { Frame }
import shading { black }
import ../world { World }
import ./gravel { Gravel }
import ./lens { Lens }
import ./relief { Relief }
import ./stones

pub fn draw(world: World, canvas: HTMLCanvasElement) {
  var frame = Frame(canvas)
  lens = Lens(world, frame.width, frame.height)
  relief = Relief(edit frame, world.moon, lens)
  gravel = Gravel(edit frame, world.moon, lens)
  frame.render_to_screen(black, (edit pass) => {
    pass.camera = lens.camera
    gravel.draw_haze(edit pass)
    relief.draw_soil(edit pass, lens, F32(world.moon.mass.reach))
    stones.draw(edit pass, relief, lens)
    gravel.draw_grains(edit pass, lens, relief)
  })
}
