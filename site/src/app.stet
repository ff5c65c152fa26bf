// The Numbered Panes: rebuild a crossword window from its loose panes.
import ./game
import ./glass
import ./hand
import ./light_table { LightTable }
import ./rack { Rack }

view Page() {
  <div class="page dark">
    <glass.Sheen/>
    <header class="masthead">
      <hgroup>
        <p>"The Numbered Panes"</p>
        <h1>{game.theme.title}</h1>
      </hgroup>
    </header>
    <main class="workshop">
      <LightTable/>
      <aside><Rack/></aside>
    </main>
    <hand.Carried/>
  </div>
}
