// The reward for solving a tower: a look inside it, and a directory of who lives there.
import browser
import ../art/cutaway { Cutaway }
import ../art/layout { Layout }
import ../play/game
import ../play/households { Household, move_in }
import ../play/viewport
import ./easel
import ./hour_tabs { HourTabs }
import ./shield

const opening_ms = 2400.0

live residents = move_in(game.address, game.puzzle.answer)

var opened = 0.0
var chosen: Int? = none

pub view OpenHouse() {
  task unveil { await take_the_front_off() }

  <div class="open-house">
    <HourTabs>
      <canvas
        role="img"
        aria-label="Inside the tower at {game.hours[viewport.hour].label}"
        on.mount={
          await easel.keep_painted(
            element,
            () => picture(),
            (pen, frame, it) => it.paint(pen, frame),
          )
        }
        on.pointermove={@chosen = household_under(event)}
        on.pointerdown={@chosen = household_under(event)}
        on.pointerleave={let_go(event)}
      ></canvas>
    </HourTabs>
    <section class="directory">
      <hgroup>
        <h2 tabindex="-1" autofocus>"So " <em>"that's"</em> " whose."</h2>
        <p>"You've solved {game.address.title()}. Pick an hour to follow their evening."</p>
      </hgroup>
      <ol on.pointerleave={let_go(event)}>
        for household in @residents { <Entry household={household}/> }
      </ol>
      // Both of these put a tower where the pointer is, so one handler raises the shield for both.
      <footer on.click={shield.raise(event)}>
        <button class="ghost" on.click={game.clear()}>"Solve it again"</button>
        if game.saved.next_on(game.address.street) is some(next) {
          <a class="button primary" href="?at={next.slug()}">"Next tower"</a>
        }
      </footer>
    </section>
  </div>
}

view Entry(household: Household) {
  <li
    class.chosen={@chosen == household.number}
    class.lit={household.evening[viewport.hour]}
    on.pointerenter={@chosen = household.number}
  >
    <span>"{household.number}"</span>
    <b>{household.name}</b>
    <i>{household.story(viewport.hour)}</i>
  </li>
}

fn take_the_front_off() {
  all = F64(@residents.size)
  @chosen = none
  @opened = if easel.prefers_stillness() { all } else { 0.0 }
  start = await Window.next_frame()
  while @opened < all {
    now = await Window.next_frame()
    @opened = all * (now - start) / opening_ms
  }
}

fn picture() -> Cutaway {
  Cutaway {
    address: game.address,
    households: @residents,
    hour: viewport.hour,
    opened: @opened,
    chosen: @chosen,
  }
}

// A finger leaves as soon as it's lifted, so its choice is kept.
fn let_go(event: PointerEvent) {
  if not event.touch { @chosen = none }
}

fn household_under(event: PointerEvent) -> Int? {
  layout = Layout.fit_cutaway(game.grid, event.width, event.height)
  (floor, column) = layout.place_of(event.x, event.y).cell()
  pointed = try game.grid.window_at(floor, column)
  @residents.first_where(it => it.windows.has(pointed))?.number
}
