// The form that gives one of the player's windows a new title.
import browser
import ./panel { Panel }
import ./rules/collection { Kept }
import ./rules/own { WindowRefusal }
import ./windows

pub view Renamer(kept: Kept, on.close) {
  var title = kept.window.title
  var refusal: WindowRefusal? = none

  fn rename() {
    windows.rename(kept.id, @title) catch reason {
      @refusal = reason
      return
    }

    on.close()
  }

  <Panel title="Rename" on.close={on.close()}>
    <form on.submit={rename()}>
      <label>
        "Title"
        <input autofocus autocomplete="off" value={edit @title} on.mount={element.select()}/>
      </label>
      <p class="refusal" role="alert">{@refusal?.message() else ""}</p>
      <footer><button class="primary">"Rename it"</button></footer>
    </form>
  </Panel>
}
