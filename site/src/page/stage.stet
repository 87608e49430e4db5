// The canvas, and the loop that draws on it.
import browser
import gpu
import graphics
import shading { vec2 }
import extra/gestures
import ../draw/highlight { Highlight }
import ../draw/scene { Scenery }
import ./evening
import ./keys
import ./labels { Labels }
import ./pointer
import ./question

var screen: HTMLCanvasElement? = none
var has_gpu: Bool? = none

// A browser may take its GPU away, as after a long sleep, and then have none for a while.
task find_gpu {
  loop {
    @has_gpu = await gpu.start()
    if @has_gpu == true {
      await gpu.lost()
      @has_gpu = none
    }

    await sleep(2s)
  }
}

task play {
  run while @has_gpu == true and @screen is some(canvas)

  var scenery = Scenery()
  var last_frame = await Window.next_frame()
  loop {
    now = await Window.next_frame()
    evening.pass_time(now - last_frame)
    last_frame = now
    graphics.resize_to_display(canvas)
    pointer.resize(vec2(F32(max(canvas.client_width, 1)), F32(max(canvas.client_height, 1))))
    scene.draw(
      canvas,
      pointer.camera.view(),
      edit scenery,
      evening.timeline.world,
      pointer.highlight,
      evening.followed,
    )
  }
}

// A click or a tap gives the canvas the focus too, and that shouldn't bring up the ring.
fn take_focus() {
  if not Window.find("canvas:focus-visible", "role").is_empty() { pointer.show_ring() }
}

fn hint(highlight: Highlight, can_draw: Bool) -> Text {
  match highlight {
    :nothing | :target(:room(_)) if not can_draw =>
      "Drag to look around. Zoom out to draw passages."
    :nothing => "Click a room to launch a banquet. Drag between rooms to draw a passage."
    :target(:room(room)) => "{room.title}: click to launch a banquet, or drag to draw a passage."
    :target(:passage(_)) => "Click to close this passage."
    :sketch(_) => "Draw on to another room. The longer the passage, the longer the silence."
  }
}

fn ring_hint(highlight: Highlight) -> Text {
  match highlight {
    :nothing => "Take the ring to a room or a passage with the arrow keys."
    :target(:room(room)) =>
      "{room.title}: press Enter to launch a banquet, or Space to draw a passage."
    :target(:passage(_)) => "Press Enter to close this passage."
    :sketch(_) => "Draw on to another room with the arrow keys, and press Space to stop."
  }
}

pub view Stage() {
  <div class="stage" data-tick={evening.timeline.world.restaurant.house.now}>
    if @has_gpu == true {
      <p class="hint">
        {
          if pointer.ring is none {
            hint(pointer.highlight, pointer.can_draw)
          } else {
            ring_hint(pointer.highlight)
          }
        }
      </p>
    }
    <Picture/>
  </div>
}

view Picture() {
  <div class="picture" class.past={evening.timeline.is_in_the_past()}>
    <canvas
      role="img"
      aria-label="A restaurant seen from above. Errands carry gold between its workstations, and back to the head waiter in the hall."
      tabindex="0"
      class.pointing={pointer.highlight is :target(_)}
      on.mount={@screen = element}
      on.pointerdown={pointer.press(event)}
      on.pointermove={pointer.move(event)}
      on.pointerup={pointer.lift(event)}
      on.pointercancel={pointer.cancel(event)}
      on.pointerleave={pointer.leave()}
      on.wheel.prevent={pointer.move_camera(gestures.wheel(event, always_zooms: true))}
      on.keydown={keys.press_on_picture(event)}
      on.focus={take_focus()}
      on.blur={question.blur_picture()}
    ></canvas>
    if @has_gpu == true { <Labels camera={pointer.camera} ring={pointer.ring}/> }
    if @has_gpu == false {
      <p class="alert warning">"This page needs a browser with WebGPU."</p>
    }
  </div>
}
