// The dialog in which a maker moves the draft to another mountain.
import icons { Icon }
import widgets/dialog
import ./cards { Card, Cards }
import ./game
import ./sound
import ./workshop
import ./world/charted { charted }
import ./world/plan { Terrain }
import ./world/site { Site }

live is_last_charted = charted.any(site => Terrain.of(site) == Terrain.of(game.mountain.site))
live offered: List<Site> = if @is_last_charted { charted } else { charted + [game.mountain.site] }

pub view Mountains(on.close) {
  var refusal: Text? = none

  fn choose(site: Site) {
    crack = workshop.change_mountain(Terrain.of(site)) else return on.close()
    sound.refuse()
    @refusal = "Refused. Earthquake {crack + 1} would be unfair at {site.name}. "
      + "Undo it, or choose another mountain."
  }

  <dialog.Dialog
    class="mountains"
    aria-label="Change mountain"
    on.mount={workshop.surprise.stop()}
    on.close={on.close()}
  >
    <header>
      <hgroup><h2>"Change mountain"</h2><p>"Your earthquakes and the name go with you."</p></hgroup>
      <button class="ghost icon" aria-label="Close" on.click={on.close()}>
        <Icon name={icons.x}/>
      </button>
    </header>
    <Cards>
      for i, site in @offered key i {
        is_own = Terrain.of(site) == workshop.bench.draft.plan.terrain
        <Card
          site={site}
          is_whole
          turn={i + 1}
          aria-label={site.name}
          aria-current={if is_own { "true" }}
          on.click={choose(site)}
        >
          <small>{site.species.title}</small>
          if is_own { <span class="own"><Icon name={icons.check}/></span> }
        </Card>
      }
    </Cards>
    if @refusal is some(words) { <p class="refusal" role="alert">{words}</p> }
  </dialog.Dialog>
}
