// The page. It steps the world 60 times a second, and draws it.
import browser
import gpu
import graphics
import shading { Vec2, vec2 }
import extra/zoomable/buttons
import widgets/toasts
import widgets/tooltips
import ./camera { closest_zoom }
import ./caption { Caption }
import ./cave_menu { CaveMenu }
import ./game { Game }
import ./input/controls
import ./input/keys
import ./input/pointer
import ./keeping/keeper
import ./keeping/writer
import ./paint/picture { Picture }
import ./readout
import ./toolbar { Toolbar, UndoButton }
import ./viewport

with keeper.KeptCave = keeper.InBrowser {}

claim never uses Storage.set_file except [writer.store_if_keeper]

// A hidden tab gets no frames, and a slow machine gets few. The world slows down to suit them.
const longest_frame_seconds: F32 = 1.0 / 15.0

var screen: HTMLCanvasElement? = none
var has_gpu: Bool? = none
live is_running = @has_gpu == true and not cave_menu.is_asking

// A browser may take its GPU away, as after a long sleep, and then have none for a while.
task find_gpu {
  loop {
    @has_gpu = await gpu.start()
    if @has_gpu == true {
      await gpu.lost()
      @has_gpu = none
    }

    await sleep(2s)
  }
}

// Nothing of the world is kept on the GPU, so while there's none it just waits.
task play {
  run while @screen is some(canvas)

  var game = await keeper.bring_back()
  game.wait(controls.take_touches())
  loop {
    game = await play_until_replaced(canvas, game)
    keeper.replace_kept()
    controls.start_afresh()
    readout.start_afresh()
  }
}

// Returns the replacement.
fn play_until_replaced(canvas: HTMLCanvasElement, take game: Game) -> Game {
  var last_frame = await Window.next_frame(), painting = Picture(game.world)
  keeper.start_schedule(last_frame)
  viewport.start_afresh(size_of(canvas))
  loop {
    frame = await next_frame_unless_hidden()
    if cave_menu.take_replacement() is some(replacement) { return replacement }
    take_input(edit game)
    cave_menu.save_if_wanted(game)
    keeper.keep_if_due(game, frame)

    now = frame else continue
    seconds = let_time_pass(edit game, now - replace(edit last_frame, now))
    if @has_gpu == true {
      readout.report_if_due(game, now)
      show(game, canvas, edit painting, seconds)
    }
  }
}

fn take_input(edit game: Game) {
  touches = controls.take_touches()
  if @is_running { game.apply(touches) } else { game.wait(touches) }
  readout.note_cuts(game)
}

// Returns how many seconds have passed in the world.
fn let_time_pass(edit game: Game, milliseconds: F64) -> F32 {
  if not @is_running { return 0 }
  seconds = min(F32(milliseconds) / 1000, longest_frame_seconds)
  if game.advance(seconds) { toasts.show("A tremor has moved a boulder.") }
  seconds
}

fn show(game: Game, canvas: HTMLCanvasElement, edit painting: Picture, seconds: F32) {
  viewport.advance(size_of(canvas), game.followed_position(), seconds)
  graphics.resize_to_display(canvas, most_pixels: 3_000_000)
  painting.draw(canvas, game.world, game.hand, controls.tool, viewport.shown.rectangle(), seconds)
}

// Gives the next frame's time, or none if the tab is hidden first.
fn next_frame_unless_hidden() -> F64? {
  await race(
    () => some(await Window.next_frame()),
    () => {
      loop {
        await Window.wait_for(["visibilitychange"])
        if not Window.is_visible() { return none }
      }
    },
  )
}

fn size_of(canvas: HTMLCanvasElement) -> Vec2 {
  vec2(F32(max(canvas.client_width, 1)), F32(max(canvas.client_height, 1)))
}

view Page() {
  <main class="dark" on.keydown={keys.press(event)} on.keyup={keys.lift(event)}>
    <canvas
      role="img"
      aria-label="A flooded cave, painted by the memories of blind fish."
      on.mount={@screen = element}
      on.pointerdown={pointer.press(event)}
      on.pointermove={pointer.move(event)}
      on.pointerup={pointer.release(event)}
      on.pointercancel={pointer.cancel(event)}
      on.pointerleave={pointer.leave(event)}
      on.wheel.prevent={pointer.turn_wheel(event)}
      on.contextmenu={event.prevent_default()}
    ></canvas>
    <Heading/>
    if @has_gpu == false { <p class="no-gpu">"This page needs WebGPU."</p> }
    <Footer/>
    <cave_menu.Question/>
    <toasts.ToastList/>
    <tooltips.Tooltips/>
  </main>
}

view Heading() {
  <header>
    <hgroup>
      <h1>"The Remembered Cave"</h1>
      <p><Caption text="The fish are blind. You see what they remember."/></p>
    </hgroup>
    <div class="readings">
      <p class="report"><Caption text={readout.shown.report}/></p>
      <ul class="legend">
        <li class="violet">"ghost of a rock"</li>
        <li class="gold">"inspecting a change"</li>
        <li class="green">"just fed"</li>
      </ul>
    </div>
  </header>
}

view Footer() {
  <footer>
    if @has_gpu != false {
      <Toolbar/>
      <UndoButton has_cuts={readout.shown.has_cuts}/>
      <div class="zoom">
        <buttons.Buttons
          can_zoom_in={viewport.wanted.zoom < closest_zoom}
          can_zoom_out={viewport.wanted.zoom > 1}
          on.zoom={viewport.zoom_by(value)}
        />
      </div>
    }
    <CaveMenu/>
    <div class="notice" role="status">
      if readout.shown.is_wall_waiting {
        <p class="wall">
          <Caption text="The wall is waiting for trapped fish. Give them a way out."/>
        </p>
      }
      <keeper.Status/>
    </div>
  </footer>
}
