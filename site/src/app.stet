// The page. It steps the world 60 times a second, and draws it.
import browser
import gpu
import graphics
import shading { Camera2d, vec2 }
import ./life/school { step_seconds }
import ./life/space { cave_size }
import ./life/world { World }
import ./paint/picture

var screen: HTMLCanvasElement? = none
var has_gpu: Bool? = none

// A browser may take its GPU away, as after a long sleep, and then have none for a while.
task find_gpu {
  loop {
    @has_gpu = await gpu.start()
    if @has_gpu == true {
      await gpu.lost()
      @has_gpu = none
    }

    await sleep(2s)
  }
}

task play {
  run while @has_gpu == true and @screen is some(canvas)

  var world = World(1)
  var last_frame = await Window.next_frame(), unspent = step_seconds / 4
  loop {
    now = await Window.next_frame()

    // Steps are all the same length. A hidden tab gets no frames, so the gap is limited.
    unspent = min(unspent + F32(now - last_frame) / 1000, 4.25 * step_seconds)
    last_frame = now
    started = world.seconds
    while unspent >= step_seconds {
      world.step()
      unspent -= step_seconds
    }

    graphics.resize_to_display(canvas)
    shape = vec2(F32(canvas.width), F32(canvas.height))
    size = shape * (cave_size / shape).max_abs_component()
    picture.draw(
      canvas,
      world,
      Camera2d { top_left: (cave_size - size) / 2, size },
      F32(world.seconds - started),
    )
  }
}

view Page() {
  <main>
    <canvas
      role="img"
      aria-label="A flooded cave, painted by the memories of blind fish."
      on.mount={@screen = element}
    ></canvas>
    if @has_gpu == false { <p>"This page needs WebGPU."</p> }
  </main>
}
