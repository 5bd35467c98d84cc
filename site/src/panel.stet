import icons { Icon }
import widgets/dialog
import ./button { Button }
import ./switch

// A dialog with a title and a button to close it.
pub view Panel(title: Str, children: view(), on.close) {
  <dialog.Dialog
    class="panel"
    aria-label={title}
    on.close={on.close()}
    on.keydown={switch.ignore_repeat(event)}
  >
    <header>
      <h2>{title}</h2>
      <Button aria-label="Close" on.press={on.close()}><Icon name={icons.x}/></Button>
    </header>
    children()
  </dialog.Dialog>
}
