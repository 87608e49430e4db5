// The canvas, and the loop that draws on it.
import browser
import gpu
import graphics
import shading { vec2 }
import ../camera { Camera }
import ../draw/scene { Scenery }
import ./evening
import ./labels { Labels }

var screen: HTMLCanvasElement? = none
var has_gpu: Bool? = none
var camera = Camera {}

// A browser may take its GPU away, as after a long sleep, and then have none for a while.
task find_gpu {
  loop {
    @has_gpu = await gpu.start()
    if @has_gpu == true {
      await gpu.lost()
      @has_gpu = none
    }

    await sleep(2s)
  }
}

task play {
  run while @has_gpu == true and @screen is some(canvas)

  scenery = Scenery()
  var last_frame = await Window.next_frame()
  loop {
    now = await Window.next_frame()
    evening.pass_time(now - last_frame)
    last_frame = now
    graphics.resize_to_display(canvas)
    @camera.window = vec2(F32(max(canvas.client_width, 1)), F32(max(canvas.client_height, 1)))
    scene.draw(canvas, @camera.view(), scenery, evening.world)
  }
}

pub view Stage() {
  <div class="stage" data-tick={evening.world.restaurant.house.now}>
    <canvas
      role="img"
      aria-label="A restaurant seen from above. Errands carry gold between its workstations, and back to the head waiter in the hall."
      on.mount={@screen = element}
    ></canvas>
    if @has_gpu == true { <Labels camera={@camera}/> }
    if @has_gpu == false {
      <p class="alert warning">"This page needs a browser with WebGPU."</p>
    }
  </div>
}
