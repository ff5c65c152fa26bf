// The Numbered Panes: rebuild a crossword window from its loose panes.
import icons { Icon }
import router
import widgets/dialog
import widgets/tooltips
import ./bookmark
import ./chapel { Chapel }
import ./chimes
import ./game
import ./glass
import ./hand
import ./help { Help }
import ./keys
import ./lancet
import ./light_table { LightTable }
import ./rack { Rack }
import ./sending { BrowserCopier, Copier, CopyLink, UncopiedLink }
import ./sunlight { Sunlight }
import ./tools { Tally, Tools }

with Copier = BrowserCopier {}

view Page() {
  var shows_chapel = false
  var shows_help = bookmark.is_first_visit

  fn close_help() {
    @shows_help = false
    bookmark.set(game.choice)
  }

  task follow_link {
    restart on router.fragment()

    if router.fragment().is_empty() { return }
    @shows_chapel = false
    sending.open_link(router.fragment())
  }

  <div class="page dark" on.keydown={keys.press(event)}>
    <glass.Sheen/>
    <lancet.Patterns/>
    <header class="masthead">
      <hgroup class.long-title={game.choice.title().char_count() > 13}>
        <p>"The Numbered Panes"</p>
        <h1>{game.choice.title()}</h1>
      </hgroup>
      <button class="ghost" aria-label="Chapel" on.click={@shows_chapel = true}>
        <Icon name={icons.church}/><span>"Chapel"</span>
      </button>
      <CopyLink/>
      <button
        class="ghost icon"
        aria-label="Sound"
        data-tip="Sound"
        aria-pressed={chimes.is_on}
        on.click={chimes.toggle()}
      >
        <Icon name={if chimes.is_on { icons.volume_2 } else { icons.volume_x }}/>
      </button>
      <button
        class="ghost icon"
        aria-label="How to play"
        data-tip="How to play"
        on.click={@shows_help = true}
      >
        <Icon name={icons.circle_question_mark}/>
      </button>
    </header>
    <main>
      <div class="workshop" inert={game.is_finished}>
        <LightTable/>
        <Tools/>
        <aside><Rack/><Tally/></aside>
      </div>
      if game.is_finished { <Sunlight/> }
    </main>
    if @shows_chapel { <Chapel on.close={@shows_chapel = false}/> }
    if @shows_help { <Help on.close={close_help()}/> }
    <UncopiedLink/>
    <dialog.ConfirmDialog/>
    <hand.Carried/>
    <tooltips.Tooltips/>
  </div>
}
