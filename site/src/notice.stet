// A dialog that's painted as a large signboard.
import icons { Icon }
import widgets/dialog
import ./art/lettering { Lettering }

pub view Notice(title: Str, children: view(), on.close) {
  <dialog.Dialog class="signboard notice" aria-label={title} on.close={on.close()}>
    <div class="heading">
      <h2><Lettering text={title}/></h2>
      <button class="tin" aria-label="Close" on.click={on.close()}><Icon name={icons.x}/></button>
    </div>
    <div class="contents">children()</div>
  </dialog.Dialog>
}
