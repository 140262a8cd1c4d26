// Runs the session, and draws it on each frame.
import browser
import gpu
import graphics
import ./art/scene
import ./session { Session }

pub const luck = 7

var screen: HTMLCanvasElement? = none
pub var has_gpu: Bool? = none

pub view Screen(...canvas) {<canvas on.mount={@screen = element} ...></canvas>}

// A browser may take its GPU away, as after a long sleep, and then have none for a while.
task find_gpu {
  loop {
    @has_gpu = await gpu.start()
    if @has_gpu == true {
      await gpu.lost()
      @has_gpu = none
    }

    await sleep(2s)
  }
}

// The session keeps nothing on the GPU, so it outlives one that's lost.
task play {
  run while @screen is some(canvas)

  var session = Session(luck)
  var last_frame = await Window.next_frame()
  loop {
    now = await Window.next_frame()
    (width, height) = Window.size()
    session.camera.resize(F64(width), F64(height))
    session.advance((now - last_frame) / 1000)
    last_frame = now

    if @has_gpu == true {
      graphics.resize_to_display(canvas, most_pixels: 3_000_000)
      scene.draw(session, canvas)
    }
  }
}
