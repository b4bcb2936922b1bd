// The dialog in which to choose a cliff.
import icons { Icon }
import widgets/dialog
import ./cards { Card, Cards }
import ./game
import ./progress
import ./stars { StarRow }
import ./workshop
import ./world/charted { charted }
import ./world/place { Chapter }
import ./world/wild { FaultCount }

const wild_sizes: List<FaultCount> = [2, 3, 4, 5, 6, 7]

pub view Atlas(on.close) {
  live total = progress.chapters.sum(chapter => Int(progress.stars_at(chapter)))

  <dialog.Dialog class="atlas" aria-label="Cliffs" on.close={on.close()}>
    <header>
      <hgroup><h2>"Cliffs"</h2><p>"{@total} of {charted.size * 3} stars"</p></hgroup>
      <button class="ghost icon" aria-label="Close" on.click={on.close()}>
        <Icon name={icons.x}/>
      </button>
    </header>
    <section>
      <hgroup>
        <h3>"The workshop"</h3><p>"Break a mountain yourself, and send it to a friend."</p>
      </hgroup>
      <div class="row">
        <button
          on.click={
            workshop.enter()
            on.close()
          }
        >
          <Icon name={icons.pickaxe}/>"Break your own"
        </button>
        if game.is_in_workshop {
          <button
            class="ghost"
            on.click={
              game.go_to(game.place)
              on.close()
            }
          >
            "Back to the last cliff"
          </button>
        }
      </div>
    </section>
    <Cards>
      for chapter in progress.chapters {
        <ChapterCard
          chapter={chapter}
          on.choose={
            game.go_to(:charted(chapter))
            on.close()
          }
        />
      }
    </Cards>
    <section>
      <hgroup>
        <h3>"A wild cliff"</h3><p>"It's new each time, and its link can be shared."</p>
      </hgroup>
      <div class="row">
        for count in wild_sizes {
          <button
            on.click={
              game.go_wild(count)
              on.close()
            }
          >
            "{count} faults"
          </button>
        }
      </div>
    </section>
  </dialog.Dialog>
}

// A cliff that's been mended is shown whole.
view ChapterCard(chapter: Chapter, on.choose) {
  live site = charted[chapter - 1]
  live stars = progress.stars_at(chapter)

  <Card
    site={@site}
    is_whole={@stars > 0}
    turn={chapter}
    aria-label="{@site.name}, {@stars} of 3 stars"
    aria-current={if game.place == :charted(chapter) and not game.is_in_workshop { "true" }}
    on.click={on.choose()}
  >
    <small>{@site.faults.size.with_noun("fault", "faults")}</small>
    <StarRow stars={@stars}/>
  </Card>
}
