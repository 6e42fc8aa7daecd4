// The dialog for choosing a tower.
import icons { Icon }
import ../play/game
import ../rules/address { Address, Street }
import ./modal { Modal }

pub view Streets(on.close) {
  <Modal title="Choose a tower" on.close={on.close()}>
    for street in Street.all {
      <section>
        <h3>{street.title}</h3>
        <p>"{street.difficulty} · {street.floors} floors · {street.hours().size} views"</p>
        <div class="doors">
          for address in game.saved.doors(street) key address.number {
            <Door address={address} on.enter={on.close()}/>
          }
        </div>
      </section>
    }
  </Modal>
}

view Door(address: Address, on.enter) {
  live standing = game.saved.standing(address)

  <a
    class="door is-{@standing.name}"
    class.is-wide={address.number >= 100}
    href="?at={address.slug()}"
    aria-label="{address.title()}, {@standing.name}"
    aria-current={if address == game.address { "page" }}
    style.--floors="{address.street.floors}"
    on.click={on.enter()}
  >
    <span>
      "{address.number}"
      if @standing == :solved { <Icon name={icons.check}/> }
      if @standing == :started { <Icon name={icons.pencil}/> }
    </span>
  </a>
}
