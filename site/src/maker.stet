// The form that makes a window of the player's own words.
import ./panel { Panel }
import ./rules/own { WindowRefusal, fewest_words, most_letters, most_words }
import ./windows

pub view Maker(on.close, on.made) {
  var title = ""
  var words = ""
  var refusal: WindowRefusal? = none

  fn make() {
    window = own.make(@title, @words) catch reason {
      @refusal = reason
      return
    }

    windows.keep_and_open(window)
    on.made()
  }

  <Panel title="Make a window" on.close={on.close()}>
    <form on.submit={make()}>
      <label>"Title" <input autofocus autocomplete="off" value={edit @title}/></label>
      <label>
        "Words"
        <textarea
          autocapitalize="none"
          spellcheck="false"
          aria-describedby="word-limits"
          value={edit @words}
        ></textarea>
      </label>
      <small id="word-limits">
        "{fewest_words} to {most_words} built-in words, with {most_letters} letters at most. Part them with spaces, commas or new lines."
      </small>
      <p class="refusal" role="alert">{@refusal?.message() else ""}</p>
      <footer><button class="primary">"Make it"</button></footer>
    </form>
  </Panel>
}
