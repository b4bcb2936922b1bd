// The canvas: the loop that keeps it painted, and the pointers that touch it.
import browser
import ./effects
import ./game
import ./paint/camera { Camera }
import ./paint/picture { Picture }
import ./paint/plates { Plates }
import ./replay
import ./scene
import ./rules/fault { Fault }
import ./workshop
import ./world/plan { Terrain }
import ./world/vector { Vector }

pub view Stage() {
  if game.is_in_workshop { <WorkshopCanvas/> } else { <GameCanvas/> }
}

view Canvas(...canvas) {
  <canvas
    id="cliff"
    role="application"
    tabindex="0"
    aria-label="The cliff"
    on.mount={await keep_painted(element)}
    ...
  ></canvas>
}

view GameCanvas() {
  <Canvas
    class.pointing={game.hovered is not none}
    class.loose={game.play.loose_crack() is not none}
    class.held={game.play.hand() is not none}
    on.pointerdown={if event.button == 0 { game.press(touch_of(event)) }}
    on.pointermove={game.move(touch_of(event))}
    on.pointerup={game.release(event.id)}
    on.pointercancel={if game.play.hand()?.pointer == event.id { game.put_back() }}
    on.keydown.enter={game.let_go()}
    on.pointerleave={game.leave()}
  />
}

view WorkshopCanvas() {
  <Canvas
    class.drawing={workshop.bench.line is none and not workshop.bench.draft.is_full()}
    class.moving={workshop.is_over_line}
    class.loose={workshop.bench.line is not none}
    class.held={workshop.bench.grip?.hand is not none}
    on.pointerdown={if event.button == 0 { workshop.press(touch_of(event)) }}
    on.pointermove={workshop.move(touch_of(event))}
    on.pointerup={workshop.release(event.id)}
    on.pointercancel={if workshop.bench.pointer() == event.id { workshop.put_back() }}
    on.keydown.enter={workshop.let_go()}
  />
}

// A button that's let go in another window may never be reported.
task drop_block_on_blur {
  loop {
    await Window.wait_for(["blur"])
    if game.play.hand() is not none { game.put_back() }
    if workshop.bench.pointer() is not none { workshop.put_back() }
  }
}

fn touch_of(event: PointerEvent) -> game.Touch {
  camera = Camera { width: event.width, height: event.height }
  game.Touch {
    pointer: event.id,
    at: camera.to_world(Vector { x: event.x, y: event.y }),
    pixel: Vector { x: event.client_x, y: event.client_y },
    reach: (if event.touch { 22.0 } else { 18.0 }) / camera.scale(),
  }
}

fn measure(canvas: HTMLCanvasElement) -> Camera {
  box = canvas.get_bounding_client_rect()
  Camera {
    width: max(box.width, 1.0),
    height: max(box.height, 1.0),
    density: min(window.device_pixel_ratio, 2.5),
  }
}

// The cliff's canvas and its plates. Any of them can come back blank from a reset of the browser's
// graphics, with or without the others.
var canvases: List<HTMLCanvasElement> = []
var is_wiped = false

// Restarting drops the listeners, which would keep old plates alive.
task watch_for_wipe {
  restart on @canvases

  for canvas in @canvases { canvas.on_contextrestored(_ => @is_wiped = true) }
}

fn keep_painted(canvas: HTMLCanvasElement) {
  pen = canvas.get_context("2d") else return
  var last_frame = await Window.next_frame()
  loop {
    (camera, terrain) = (measure(canvas), Terrain.of(scene.mountain.site))
    canvas.width = (camera.width * camera.density).round()
    canvas.height = (camera.height * camera.density).round()
    plates = Plates(scene.mountain, camera)
    (@canvases, @is_wiped) = ([canvas] + plates.canvases(), false)

    // The plates last until a wipe, or until the window or the land changes. A still picture isn't
    // painted twice.
    var painted: Picture? = none, faults = List<Fault>()
    while not @is_wiped
        and measure(canvas) == camera
        and Terrain.of(scene.mountain.site) == terrain {
      if painted != scene.picture or faults != scene.mountain.site.faults {
        scene.picture.paint(pen, camera, scene.mountain, plates)
        (painted, faults) = (scene.picture, scene.mountain.site.faults)
      }

      // A hidden tab gets no frames, so a long gap counts as a short one.
      now = await Window.next_frame()
      seconds = min(now - last_frame, 250.0) / 1000.0
      if game.is_in_workshop { workshop.advance(seconds) } else { game.advance(seconds) }
      replay.advance(seconds)
      effects.advance(seconds)
      last_frame = now
    }
  }
}
