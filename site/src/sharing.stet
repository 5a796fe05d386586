// Handing a link to the player.
import browser
import icons { Icon }
import widgets/toasts
import ./rules/link { Challenge }

// The clipboard is behind a port of the page's own, so that a test can have it refuse.
pub port Copier {
  write(text: Str) within 10s -> copied | refused
}

pub data BrowserCopier {}

pub BrowserCopier is Copier {
  fn write(self, text: Str) -> Copier.write {
    if await Clipboard.write(text) { :copied } else { :refused }
  }
}

pub view CopyLink(challenge: Challenge) {
  live address = "{window.origin}/#{challenge.fragment()}"
  var is_shown = false

  action copy_link() {
    skip if running

    @is_shown = await Copier.write(@address) is not :copied
    if not @is_shown { toasts.show("Link copied.", kind: :success) }
  }

  <button on.click={copy_link()}><Icon name={icons.link}/>"Copy link"</button>
  if @is_shown {
    <label class="shown-link">
      "This browser wouldn't copy the link, so here it is."
      <input readonly autofocus value={@address} on.mount={element.select()}/>
    </label>
  }
}
