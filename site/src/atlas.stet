// The dialog in which to choose a cliff.
import browser
import icons { Icon }
import widgets/dialog
import ./game
import ./paint/camera { Camera }
import ./paint/cracks { Look }
import ./paint/picture { Picture }
import ./paint/plates { Plates }
import ./progress
import ./stars { StarRow }
import ./workshop
import ./world/charted { charted }
import ./world/mountain { Mountain }
import ./world/place { Chapter }
import ./world/wild { FaultCount }

const wild_sizes: List<FaultCount> = [2, 3, 4, 5, 6, 7]

pub view Atlas(on.close) {
  live total = progress.chapters.sum(chapter => Int(progress.stars_at(chapter)))

  <dialog.Dialog class="atlas" aria-label="Cliffs" on.close={on.close()}>
    <header>
      <hgroup><h2>"Cliffs"</h2><p>"{@total} of {charted.size * 3} stars"</p></hgroup>
      <button class="ghost icon" aria-label="Close" on.click={on.close()}>
        <Icon name={icons.x}/>
      </button>
    </header>
    <ol>
      for chapter in progress.chapters {
        <li>
          <Card
            chapter={chapter}
            on.choose={
              game.go_to(:charted(chapter))
              on.close()
            }
          />
        </li>
      }
    </ol>
    <section>
      <hgroup>
        <h3>"A wild cliff"</h3><p>"It's new each time, and its link can be shared."</p>
      </hgroup>
      <div class="row">
        for count in wild_sizes {
          <button
            on.click={
              game.go_wild(count)
              on.close()
            }
          >
            "{count} faults"
          </button>
        }
      </div>
    </section>
    <section>
      <hgroup>
        <h3>"The workshop"</h3><p>"Break a mountain yourself, and send it to a friend."</p>
      </hgroup>
      <div class="row">
        <button
          on.click={
            workshop.enter()
            on.close()
          }
        >
          <Icon name={icons.pickaxe}/>"Break your own"
        </button>
        if game.is_in_workshop {
          <button
            class="ghost"
            on.click={
              game.go_to(game.place)
              on.close()
            }
          >
            "Back to the last cliff"
          </button>
        }
      </div>
    </section>
  </dialog.Dialog>
}

view Card(chapter: Chapter, on.choose) {
  live site = charted[chapter - 1]
  live stars = progress.stars_at(chapter)

  <button
    class="plain"
    aria-label="{@site.name}, {@stars} of 3 stars"
    aria-current={if game.place == :charted(chapter) and not game.is_in_workshop { "true" }}
    on.click={on.choose()}
  >
    <canvas
      key={@stars > 0}
      width="460"
      height="250"
      on.mount={await paint_thumbnail(element, chapter)}
    ></canvas>
    <b>{@site.name}</b>
    <small>{@site.faults.size.with_noun("fault", "faults")}</small>
    <StarRow stars={@stars}/>
  </button>
}

// A cliff that's been mended is shown whole.
fn paint_thumbnail(canvas: HTMLCanvasElement, chapter: Chapter) {
  // They take turns, so that the dialog opens at once.
  await sleep(20ms * chapter)
  pen = canvas.get_context("2d") else return
  camera = Camera { width: F64(canvas.width), height: F64(canvas.height) }
  mountain = Mountain(charted[chapter - 1])
  is_mended = progress.stars_at(chapter) > 0
  picture = Picture {
    slips: mountain.site.faults.map(fault => if is_mended { 0.0 } else { F64(fault.throw) }),
    looks: mountain.site.faults.map(_ => if is_mended { Look.unseen } else { Look.plain }),
  }

  picture.paint(pen, camera, mountain, Plates(mountain, camera))
}
