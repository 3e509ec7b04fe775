// The page: it finds a GPU, and then moves the world on and draws it at each frame.
import browser
import gpu
import graphics
import shading { vec2 }
import site
import widgets/toasts
import widgets/tooltips
import ./page/drawing
import ./page/figures
import ./page/following { Following }
import ./page/help { Help }
import ./page/history { History }
import ./page/logbook/legs
import ./page/logbook/panel
import ./page/margins
import ./page/overlay
import ./page/pointer
import ./page/services { Services }
import ./page/state
import ./page/tags { Tags }
import ./picture/scene
import ./picture/terrain { Terrain }

// As JavaScript, a 16-week plan for 24 ships can hold up a Monday for over half a second.
const config = site.Config { wasm: ["site/src/rules/planner"] }

var screen: HTMLCanvasElement? = none
var has_gpu: Bool? = none

// A browser may take its GPU away, as after a long sleep, and then have none for a while.
task find_gpu {
  loop {
    @has_gpu = await gpu.start()
    if @has_gpu == true {
      await gpu.lost()
      @has_gpu = none
      pointer.release_all()
    }

    await sleep(2s)
  }
}

task play {
  run while @has_gpu == true and @screen is some(canvas)

  terrain = Terrain()
  var last_frame = await Window.next_frame()
  loop {
    now = await Window.next_frame()
    state.resize(vec2(F32(max(canvas.client_width, 1)), F32(max(canvas.client_height, 1))))

    // A hidden tab gets no frames, so the gap is limited.
    state.step(min(now - last_frame, 250.0) / 1000.0)
    last_frame = now
    graphics.resize_to_display(canvas)
    scene.draw(canvas, state.world, terrain, legs.highlight(), overlay.strokes_now())
  }
}

// With no GPU there's no map, but the trade and its figures go on.
task play_unseen {
  run while @has_gpu == false

  loop {
    await sleep(200ms)
    state.step(0.2)
  }
}

view Page() {
  <main class="dark" on.keydown={help.press(event)}>
    <div class="map" on.wheel.prevent={pointer.wheel(event)} on.keydown.escape={drawing.give_up()}>
      // Unless the map can take the focus, a browser gives any touch that's near a tag to the tag.
      <canvas
        role="img"
        tabindex="0"
        aria-label="A map of an invented world, where ships carry full containers west and empty ones back east."
        class.on-port={pointer.hovered_harbor is not none}
        on.mount={@screen = element}
        on.pointerdown={pointer.press(event, :canvas)}
        on.pointermove={pointer.move(event, :canvas)}
        on.pointerup={pointer.lift(event, :canvas)}
        on.pointercancel={pointer.cancel(event, :canvas)}
        on.pointerleave={pointer.leave()}
        on.keydown={pointer.steer(event)}
      ></canvas>
      if @has_gpu == true { <Tags/> }
      <margins.Title/>
      <margins.Clock/>
      <margins.Key/>
      <margins.Hints/>
      <Following/>
      if @has_gpu == false { <p class="alert no-gpu">"This page needs WebGPU."</p> }
    </div>
    if state.logbook is some(book) { <panel.Panel book={book}/> }
    <div class="dock">
      <figures.Orders/>
      <History/>
      <figures.Planner/>
      <Services/>
    </div>
    <Help/>
    <toasts.ToastList/>
    <tooltips.Tooltips/>
  </main>
}
