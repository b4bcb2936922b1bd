// The cards by which a cliff or its mountain is chosen, each with a small picture and a name.
import browser
import ./paint/camera { Camera }
import ./paint/cracks { Look }
import ./paint/picture { Picture }
import ./paint/plates { Plates }
import ./world/mountain { Mountain }
import ./world/site { Site }

pub view Cards(children: view()) {
  <ol>children()</ol>
}

// The pictures are painted in turn, so that their dialog opens at once.
pub view Card(site: Site, is_whole: Bool, turn: Int, children: view(), ...button) {
  <li>
    <button class="plain" ...>
      <canvas
        key={is_whole}
        width="460"
        height="250"
        on.mount={
          loop {
            await sleep(20ms * turn)
            paint_thumbnail(element, site, is_whole)

            // A reset of the browser's graphics leaves it blank.
            _ = await element.next_contextrestored()
          }
        }
      ></canvas>
      <b>{site.name}</b>
      children()
    </button>
  </li>
}

fn paint_thumbnail(canvas: HTMLCanvasElement, site: Site, is_whole: Bool) {
  pen = canvas.get_context("2d") else return
  camera = Camera { width: F64(canvas.width), height: F64(canvas.height) }
  mountain = Mountain(site)
  picture = Picture {
    slips: site.faults.map(fault => if is_whole { 0.0 } else { F64(fault.throw) }),
    looks: site.faults.map(_ => if is_whole { Look.unseen } else { Look.plain }),
  }

  picture.paint(pen, camera, mountain, Plates(mountain, camera))
}
