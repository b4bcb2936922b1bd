// The canvas, and the loop that keeps it painted.
import browser
import ./game
import ./paint/camera { Camera }
import ./paint/picture { paint_picture }
import ./paint/plates { Plates }

pub view Stage() {
  <canvas role="img" aria-label="The cliff" on.mount={await keep_painted(element)}></canvas>
}

fn measure(canvas: HTMLCanvasElement) -> Camera {
  box = canvas.get_bounding_client_rect()
  Camera {
    width: max(box.width, 1.0),
    height: max(box.height, 1.0),
    density: min(window.device_pixel_ratio, 2.5),
  }
}

fn keep_painted(canvas: HTMLCanvasElement) {
  pen = canvas.get_context("2d") else return
  loop {
    camera = measure(canvas)
    canvas.width = (camera.width * camera.density).round()
    canvas.height = (camera.height * camera.density).round()
    plates = Plates(game.mountain, camera)
    paint_picture(pen, camera, game.mountain, plates, game.cliff.slips.map(slip => F64(slip)))
    while measure(canvas) == camera { _ = await Window.next_frame() }
  }
}
