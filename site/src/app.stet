// The Numbered Panes: rebuild a crossword window from its loose panes.
import widgets/tooltips
import ./game
import ./glass
import ./hand
import ./keys
import ./lancet
import ./light_table { LightTable }
import ./rack { Rack }
import ./sunlight { Sunlight }
import ./tools { Tally, Tools }

view Page() {
  <div class="page dark" on.keydown={keys.press(event)}>
    <glass.Sheen/>
    <lancet.Patterns/>
    <header class="masthead">
      <hgroup>
        <p>"The Numbered Panes"</p>
        <h1>{game.theme.title}</h1>
      </hgroup>
    </header>
    <main>
      <div class="workshop" inert={game.is_finished}>
        <LightTable/>
        <Tools/>
        <aside><Rack/><Tally/></aside>
      </div>
      if game.is_finished { <Sunlight/> }
    </main>
    <hand.Carried/>
    <tooltips.Tooltips/>
  </div>
}
