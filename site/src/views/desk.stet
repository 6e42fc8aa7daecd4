// What's below the tower: the list of sizes, the latest advice and the tools.
import icons { Icon }
import ../play/coach
import ../play/game
import ../rules/review { Listing, unknown_count }

// About how many letters of advice fit on a phone before the type has to be smaller.
const longest_in_full_type = 250

const tick_caveat = "A tick only means the room could fit."

pub view Desk() {
  <div class="desk">
    <Sizes/>
    <Message/>
    <Tools/>
  </div>
}

view Sizes() {
  live walled = game.listings.count(it => it.room is not none)
  live unknown = unknown_count(game.lighting.shown)

  <section class="sizes">
    <h2>"Apartment sizes"</h2>
    <ul>
      for at, listing in game.listings key at { <SizeTag listing={listing}/> }
    </ul>
    <p class="caveat">
      if @walled > 0 { {tick_caveat} }
    </p>
    <p class="progress">
      "{@walled} of {game.listings.size} walled in · {@unknown.with_noun("window", "windows")} in the mist"
    </p>
  </section>
}

view SizeTag(listing: Listing) {
  live is_walled = listing.room is not none
  live standing = if @is_walled { "walled in. {tick_caveat}" } else { "still to find" }

  <li class.walled={@is_walled} aria-label="{listing.size} windows, {@standing}">
    "{listing.size}"
  </li>
}

view Message() {
  <section class="message" class.is-warning={coach.current?.is_warning == true} tabindex="-1">
    <div role="status">
      if coach.current is some(advice) {
        <p class.is-long={advice.text.size > longest_in_full_type}>{advice.text}</p>
      } else {
        <Instructions/>
      }
    </div>
    if coach.current?.offer is some(offer) { <button on.click={coach.accept()}>{offer}</button> }
  </section>
}

view Instructions() {
  <p>
    "Find this tower's apartments. Each switches all its lights together, and spans two floors at most. A circle counts its floor's lit windows, mist and all."
  </p>
  <div class="legend">
    <span><b class="wall">"Wall:"</b>" drag along the bricks"</span>
    <span><b class="lamp">"Light:"</b>" tap a misted window"</span>
    <span><b class="tie">"Link:"</b>" drag from window to window"</span>
  </div>
}

view Tools() {
  <div class="tools">
    <div>
      <button class="primary" on.click={coach.give_hint()}>
        <Icon name={icons.lightbulb}/>"Hint"
      </button>
      <button aria-pressed={coach.is_comparing} on.click={coach.toggle_comparing()}>
        <Icon name={icons.binoculars}/>"Compare"
      </button>
    </div>
    <TrialTools/>
    <div class="history">
      <button
        class="ghost"
        aria-label="Undo"
        data-tip="Undo"
        disabled={not game.history.can_undo()}
        on.click={game.step_back()}
      >
        <Icon name={icons.undo_2}/>
      </button>
      <button
        class="ghost"
        aria-label="Redo"
        data-tip="Redo"
        disabled={not game.history.can_redo()}
        on.click={game.step_forward()}
      >
        <Icon name={icons.redo_2}/>
      </button>
      <button
        class="ghost"
        aria-label="Start over"
        data-tip="Start over"
        disabled={game.board.marks().is_empty() and not game.is_in_trial}
        on.click={game.clear()}
      >
        <Icon name={icons.eraser}/>
      </button>
    </div>
  </div>
}

// One button both starts a trial and takes it back, so that it keeps the focus.
view TrialTools() {
  <div class="trial-tools" tabindex="-1">
    <button on.click={if game.is_in_trial { coach.take_back() } else { coach.suppose() }}>
      if game.is_in_trial {
        <Icon name={icons.x}/>"Take back"
      } else {
        <Icon name={icons.flask_conical}/>"Suppose"
      }
    </button>
    if game.is_in_trial {
      <button on.click={coach.keep()}><Icon name={icons.check}/>"Keep"</button>
    }
  </div>
}
