// Copies a link to the open window, and opens one that has arrived. The window is in the address's
// fragment, which the browser sends to no server.
import browser
import icons { Icon }
import router
import ./game
import ./messages
import ./panel { Panel }
import ./rules/links
import ./rules/remarks { Remark }
import ./windows

// The code is taken out of the address, so that a reload doesn't act on it again.
pub fn open_link(code: Str) {
  router.replace("/")
  match links.window_in(code) {
    some(sent) => windows.keep_and_open(sent)
    none => messages.report_link(Remark { text: "This link doesn't hold a window.", tone: :wrong })
  }
}

// The clipboard is behind a port so that a test can have it refuse.
pub port Copier {
  put(text: Str) within forever -> copied | refused
}

pub data BrowserCopier {}

pub BrowserCopier is Copier {
  fn put(self, text: Str) -> Copier.put {
    if await Clipboard.write(text) { :copied } else { :refused }
  }
}

var uncopied: Text? = none

action copy_link() {
  restart if running

  link = "{window.origin}/#{links.code_for(game.choice.title(), game.puzzle.rows())}"
  if await Copier.put(link) is :copied {
    messages.report_link(Remark { text: "Link copied.", tone: :good })
  } else {
    messages.report_link(none)
    @uncopied = link
  }
}

pub view CopyLink() {
  <button class="ghost icon" aria-label="Copy link" data-tip="Copy link" on.click={copy_link()}>
    <Icon name={icons.link}/>
  </button>
}

// The link, for the player to copy by hand.
pub view UncopiedLink() {
  link = @uncopied else return

  <Panel title="Copy this link" on.close={@uncopied = none}>
    <p>"This browser wouldn't copy it for you."</p>
    <textarea
      aria-label="Link"
      readonly
      autofocus
      value={link}
      on.mount={element.select()}
    ></textarea>
  </Panel>
}
