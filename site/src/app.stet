// A logic puzzle about finding a tower's apartments from the lights in its windows.
import icons { Icon }
import site
import widgets/tooltips
import ./play/coach
import ./play/game
import ./play/keyboard
import ./play/pointer
import ./play/viewport
import ./views/desk { Desk }
import ./views/help { Help }
import ./views/open_house { OpenHouse }
import ./views/panorama { Panorama }
import ./views/shield { Shield }
import ./views/streets { Streets }

const config = site.Config { base: "./" }

live wanted = game.linked_address()

task follow_links {
  restart on @wanted

  if @wanted == game.address { return }
  pointer.cancel()
  pointer.leave()
  coach.dismiss()
  viewport.turn_to(0)
  game.open(@wanted)
}

view Page() {
  <main class="dark" on.keydown={keyboard.press_anywhere(event)}>
    <Header/>
    if game.is_solved {
      <OpenHouse key={game.address.slug()}/>
    } else {
      <Panorama/>
      <Desk/>
    }
    <Shield/>
    <tooltips.Tooltips/>
  </main>
}

view Header() {
  var is_choosing = false
  var wants_help = false

  <header>
    <h1>"Whose Windows " <em>"Are Those"</em></h1>
    <button class="address" aria-haspopup="dialog" on.click={@is_choosing = true}>
      <Icon name={icons.building} class="wide-only"/>
      {game.address.title()}<Icon name={icons.chevron_down}/>
    </button>
    <button
      class="ghost"
      aria-label="How to play"
      aria-haspopup="dialog"
      on.click={@wants_help = true}
    >
      <Icon name={icons.circle_question_mark}/><span class="wide-only">"How to play"</span>
    </button>
  </header>
  if @wants_help { <Help on.close={@wants_help = false}/> }
  if @is_choosing { <Streets on.close={@is_choosing = false}/> }
}
