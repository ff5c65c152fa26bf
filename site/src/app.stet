// The Numbered Panes: rebuild a crossword window from its loose panes.
import widgets/tooltips
import ./game
import ./glass
import ./hand
import ./keys
import ./light_table { LightTable }
import ./rack { Rack }
import ./tools { Tally, Tools }

view Page() {
  <div class="page dark" on.keydown={keys.press(event)}>
    <glass.Sheen/>
    <header class="masthead">
      <hgroup>
        <p>"The Numbered Panes"</p>
        <h1>{game.theme.title}</h1>
      </hgroup>
    </header>
    <main class="workshop">
      <LightTable/>
      <Tools/>
      <aside><Rack/><Tally/></aside>
    </main>
    <hand.Carried/>
    <tooltips.Tooltips/>
  </div>
}
