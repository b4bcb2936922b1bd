// Copying a cliff's link, or showing it where the browser won't copy.
import browser
import icons { Icon }
import widgets/dialog
import widgets/toasts
import ./world/place { Place }

// The clipboard is behind a port, so that a test can have it refuse.
pub port Copier {
  write(text: Str) within forever -> copied | refused
}

pub data BrowserCopier {}

pub BrowserCopier is Copier {
  fn write(self, text: Str) -> Copier.write {
    if await Clipboard.write(text) { :copied } else { :refused }
  }
}

var uncopied: Text? = none

action copy_link(place: Place) {
  skip if running

  link = "{window.origin}{window.location.pathname}?cliff={place.code()}"
  if await Copier.write(link) is :copied {
    toasts.show("Link copied.", kind: :success, duration: 3s)
  } else {
    @uncopied = link
  }
}

// It can't be used until there's a place to link to.
pub view CopyLink(place: Place?, ...button) {
  <button disabled={place is none} on.click={if place is some(linked) { copy_link(linked) }} ...>
    <Icon name={icons.link}/><span>"Copy link"</span>
  </button>
}

pub view CopyNotices() {
  <toasts.ToastList/>
  if @uncopied is some(link) {
    <dialog.Dialog class="uncopied" aria-label="This cliff's link" on.close={@uncopied = none}>
      <header>
        <h2>"This cliff's link"</h2>
        <button class="ghost icon" aria-label="Close" on.click={@uncopied = none}>
          <Icon name={icons.x}/>
        </button>
      </header>
      <p>"The browser wouldn't copy it, so copy it from here."</p>
      <textarea
        aria-label="Link"
        readonly
        autofocus
        value={link}
        on.mount={element.select()}
      ></textarea>
    </dialog.Dialog>
  }
}
