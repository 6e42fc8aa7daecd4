import site
import widgets/tooltips
import ./play/game
import ./play/keyboard
import ./views/desk { Desk }
import ./views/open_house { OpenHouse }
import ./views/panorama { Panorama }

const config = site.Config { base: "./" }

view Page() {
  <main class="dark" on.keydown={keyboard.press_anywhere(event)}>
    <header>
      <h1>"Whose Windows " <em>"Are Those"</em></h1>
      <p>{game.address.title()}</p>
    </header>
    if game.is_solved {
      <OpenHouse key={game.address.slug()}/>
    } else {
      <Panorama/>
      <Desk/>
    }
    <tooltips.Tooltips/>
  </main>
}
