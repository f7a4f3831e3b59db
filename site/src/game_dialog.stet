// A dialog in which M still mutes, and a first touch is still noticed. Neither a key nor a
// pointer's press leaves a dialog, so the page's own handlers for those are given again here.
import widgets/dialog { Dialog }
import ./input/pointers
import ./keys

pub view GameDialog(on.close, children: view(), ...dialog) {
  <Dialog
    on.close={on.close()}
    on.keydown={keys.press(event)}
    on.pointerdown={pointers.press_anywhere(event)}
    ...
  >
    children()
  </Dialog>
}
