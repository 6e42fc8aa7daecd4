import icons { Icon }
import widgets/dialog
import ./shield

// A dialog with a heading and a button that closes it.
pub view Modal(title: Str, children: view(), on.close) {
  // A click on Close, on a link or on the backdrop uncovers the tower. Any other raises the shield
  // too, which does no harm, since it's then behind the dialog.
  <dialog.Dialog aria-label={title} on.close={on.close()} on.click={shield.raise(event)}>
    <header>
      <h2>{title}</h2>
      <button class="ghost icon" aria-label="Close" on.click={on.close()}>
        <Icon name={icons.x}/>
      </button>
    </header>
    children()
  </dialog.Dialog>
}
