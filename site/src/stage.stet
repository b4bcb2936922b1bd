// The canvas: the loop that keeps it painted, and the pointers that touch it.
import browser
import ./effects
import ./game
import ./paint/camera { Camera }
import ./paint/picture { Picture }
import ./paint/plates { Plates }
import ./replay
import ./scene
import ./world/vector { Vector }

pub view Stage() {
  <canvas
    id="cliff"
    role="application"
    tabindex="0"
    aria-label="The cliff"
    class.pointing={game.hovered is not none}
    class.loose={game.play.loose_crack() is not none}
    class.held={game.play.hand() is not none}
    on.mount={await keep_painted(element)}
    on.pointerdown={if event.button == 0 { game.press(touch_of(event)) }}
    on.pointermove={game.move(touch_of(event))}
    on.pointerup={game.release(event.id)}
    on.pointercancel={if game.play.hand()?.pointer == event.id { game.put_back() }}
    on.keydown.enter={game.let_go()}
    on.pointerleave={game.leave()}
  ></canvas>
}

// A button that's let go in another window may never be reported.
task drop_block_on_blur {
  loop {
    await Window.wait_for(["blur"])
    if game.play.hand() is not none { game.put_back() }
  }
}

fn touch_of(event: PointerEvent) -> game.Touch {
  camera = Camera { width: event.width, height: event.height }
  game.Touch {
    pointer: event.id,
    at: camera.to_world(Vector { x: event.x, y: event.y }),
    pixel: Vector { x: event.client_x, y: event.client_y },
    reach: (if event.touch { 22.0 } else { 18.0 }) / camera.scale(),
  }
}

fn measure(canvas: HTMLCanvasElement) -> Camera {
  box = canvas.get_bounding_client_rect()
  Camera {
    width: max(box.width, 1.0),
    height: max(box.height, 1.0),
    density: min(window.device_pixel_ratio, 2.5),
  }
}

fn keep_painted(canvas: HTMLCanvasElement) {
  pen = canvas.get_context("2d") else return
  var last_frame = await Window.next_frame()
  loop {
    (camera, mountain) = (measure(canvas), copy game.mountain)
    canvas.width = (camera.width * camera.density).round()
    canvas.height = (camera.height * camera.density).round()
    plates = Plates(mountain, camera)

    // The plates last until the window or the site changes. A still picture isn't painted twice.
    var painted: Picture? = none
    while measure(canvas) == camera and game.mountain.site == mountain.site {
      if painted != scene.picture {
        scene.picture.paint(pen, camera, mountain, plates)
        painted = scene.picture
      }

      // A hidden tab gets no frames, so a long gap counts as a short one.
      now = await Window.next_frame()
      seconds = min(now - last_frame, 250.0) / 1000.0
      game.advance(seconds)
      replay.advance(seconds)
      effects.advance(seconds)
      last_frame = now
    }
  }
}
