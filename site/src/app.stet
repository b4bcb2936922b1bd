// Mend the Broken Mountain: a puzzle in which faults are undone, latest break first.
import icons { Icon }
import widgets/dialog
import widgets/tooltips
import ./atlas { Atlas }
import ./echo { drop_echoes }
import ./epilogue { Epilogue }
import ./game
import ./help { Help }
import ./keys
import ./mountains { Mountains }
import ./naming { NameField }
import ./sharing { BrowserCopier, Copier, CopyLink, CopyNotices }
import ./sound
import ./stage { Stage }
import ./toolbar { Toolbar }
import ./workbar { Workbar }

with Copier = BrowserCopier {}

type Sheet = atlas | help | mountains

var open_sheet: Sheet? = none

view Page() {
  <main
    class="game dark"
    on.mount={drop_echoes()}
    on.keydown={
      sound.wake()
      keys.press(event)
    }
    on.pointerdown={if not event.touch { sound.wake() }}
    on.pointerup={sound.wake()}
  >
    <header>
      <hgroup>
        if game.is_in_workshop {
          <h1>"Break your own"</h1>
          <NameField/>
        } else {
          <h1>"Mend the Broken Mountain"</h1>
          <h2><bdi>{game.mountain.site.name}</bdi></h2>
        }
      </hgroup>
      <Menu/>
    </header>
    <Stage/>
    if game.is_in_workshop {
      <Workbar/>
    } else if game.play.is_solved() {
      <Epilogue/>
    } else {
      <Toolbar/>
    }
    if @open_sheet == :atlas { <Atlas on.close={@open_sheet = none}/> }
    if @open_sheet == :help { <Help on.close={@open_sheet = none}/> }
    if @open_sheet == :mountains { <Mountains on.close={@open_sheet = none}/> }
    <dialog.ConfirmDialog/>
    <CopyNotices/>
    <tooltips.Tooltips/>
  </main>
}

view Menu() {
  <nav>
    <button on.click={@open_sheet = :atlas}>
      <Icon name={icons.mountain}/><span>"Cliffs"</span>
    </button>
    if game.is_in_workshop {
      <button class="change" on.click={@open_sheet = :mountains}>
        <Icon name={icons.images}/><span>"Change mountain"</span>
      </button>
    } else {
      <CopyLink place={game.place}/>
    }
    <button
      class="icon"
      aria-label={if sound.is_muted { "Turn sound on" } else { "Turn sound off" }}
      data-tip="Sound"
      on.click={sound.toggle()}
    >
      if sound.is_muted { <Icon name={icons.volume_x}/> } else { <Icon name={icons.volume_2}/> }
    </button>
    <button
      class="icon"
      aria-label="How to play"
      data-tip="How to play"
      on.click={@open_sheet = :help}
    >
      <Icon name={icons.circle_help}/>
    </button>
  </nav>
}
