// The page. It steps the world 60 times a second, and draws it.
import browser
import gpu
import graphics
import shading { vec2 }
import widgets/tooltips
import ./controls
import ./hand { Hand }
import ./toolbar { Toolbar }
import ./life/school { step_seconds }
import ./life/world { World }
import ./paint/picture

var screen: HTMLCanvasElement? = none
var has_gpu: Bool? = none

// A browser may take its GPU away, as after a long sleep, and then have none for a while.
task find_gpu {
  loop {
    @has_gpu = await gpu.start()
    if @has_gpu == true {
      await gpu.lost()
      @has_gpu = none
    }

    await sleep(2s)
  }
}

task play {
  run while @has_gpu == true and @screen is some(canvas)

  var world = World(u16(Random.below(65536))), hand = Hand()
  var last_frame = await Window.next_frame(), unspent = step_seconds / 4
  loop {
    now = await Window.next_frame()

    // Steps are all the same length. A hidden tab gets no frames, so the gap is limited.
    unspent = min(unspent + F32(now - last_frame) / 1000, 4.25 * step_seconds)
    last_frame = now
    for touch in controls.take_touches() { hand.apply(touch, edit world) }
    started = world.seconds
    while unspent >= step_seconds {
      world.step()
      unspent -= step_seconds
    }

    graphics.resize_to_display(canvas)
    view = controls.view_of(vec2(F32(canvas.width), F32(canvas.height)))
    picture.draw(canvas, world, hand, controls.tool, view, F32(world.seconds - started))
  }
}

view Page() {
  <main class="dark" on.keydown={toolbar.press_key(event)}>
    <canvas
      role="img"
      aria-label="A flooded cave, painted by the memories of blind fish."
      on.mount={@screen = element}
      on.pointerdown={controls.press(event)}
      on.pointermove={controls.move(event)}
      on.pointerup={controls.release()}
      on.pointercancel={controls.release()}
      on.pointerleave={controls.leave()}
    ></canvas>
    <header><h1>"The Remembered Cave"</h1></header>
    if @has_gpu == false { <p class="no-gpu">"This page needs WebGPU."</p> } else { <Toolbar/> }
    <tooltips.Tooltips/>
  </main>
}
