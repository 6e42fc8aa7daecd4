// What's below the tower: the list of sizes and the tools.
import icons { Icon }
import ../art/markings { hue_of }
import ../play/game
import ../rules/review { Listing, unknown_count }

pub view Desk() {
  <div class="desk">
    <Sizes/>
    <Tools/>
  </div>
}

view Sizes() {
  live walled = game.listings.count(it => it.room is not none)
  live unknown = unknown_count(game.shown)

  <section class="sizes">
    <h2>"Apartment sizes"</h2>
    <ul>
      for at, listing in game.listings key at { <SizeTag listing={listing}/> }
    </ul>
    <p class="progress">
      "{@walled} of {game.listings.size} walled in · {@unknown.with_noun("window", "windows")} in the mist"
    </p>
  </section>
}

view SizeTag(listing: Listing) {
  if listing.room is some(room) {
    <li
      class="walled"
      aria-label="{listing.size} windows, walled in"
      style.background-color="hsl({hue_of(room)} 36% 34%)"
    >
      "{listing.size}"
    </li>
  } else {
    <li aria-label="{listing.size} windows">"{listing.size}"</li>
  }
}

view Tools() {
  <div class="tools">
    <div>
      <button
        class="ghost"
        aria-label="Undo"
        data-tip="Undo"
        disabled={not game.history.can_undo()}
        on.click={game.step_back()}
      >
        <Icon name={icons.undo_2}/>
      </button>
      <button
        class="ghost"
        aria-label="Redo"
        data-tip="Redo"
        disabled={not game.history.can_redo()}
        on.click={game.step_forward()}
      >
        <Icon name={icons.redo_2}/>
      </button>
      <button
        class="ghost"
        aria-label="Start over"
        data-tip="Start over"
        disabled={game.board.marks().is_empty()}
        on.click={game.clear()}
      >
        <Icon name={icons.eraser}/>
      </button>
    </div>
  </div>
}
