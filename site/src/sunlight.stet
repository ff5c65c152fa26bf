// What the player sees on finishing a window, and where they can go next.
import ./game
import ./lancet
import ./messages
import ./scene { Scene }
import ./windows

pub view Sunlight() {
  live words = game.words_made.map(run => run.text()).sorted()

  <section class="sunlight" aria-label="The finished window">
    <Scene table={game.table} hue={lancet.ground_hue(game.choice)}/>
    <div class="plaque">
      <p class="eyebrow">"Restored"</p>
      <h2 id="restored" tabindex="-1" autofocus>{game.choice.title()}</h2>
      <p class="words">{@words.join(", ")}</p>
      <p class="account">
        "{game.table.panes.size} panes, set "
        if game.hints_taken == 0 {
          "without a hint."
        } else {
          "with {Int(game.hints_taken).with_noun("hint", "hints")}."
        }
      </p>
      if not game.puzzle.is_original(game.table) {
        <p class="account own">"The old window was different, but yours satisfies every pane."</p>
      }
      <div class="choices">
        if windows.next_theme is some(theme) {
          <button class="primary" on.click={game.open(:subject(theme))}>
            "Next: {theme.title}"
          </button>
        }
        if game.choice is :subject(theme) {
          <button on.click={windows.open_next_edition(theme)}>"Another on this subject"</button>
        }
      </div>
      <p class="news" role="status" data-tone={messages.link_remark?.tone.name}>
        {messages.link_remark?.text else ""}
      </p>
      if windows.next_theme is none {
        <p class="account">"Every window in the chapel is restored."</p>
      }
    </div>
  </section>
}
