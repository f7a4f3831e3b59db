// Decides whether a key steers, runs a shortcut or is left to the browser.
import widgets/shortcuts
import ./game
import ./input/keyboard
import ./input/waiting
import ./shelf/shelf
import ./sounds

type Shortcut = pause | mute | hint

live commands = [
  shortcuts.Command { id: Shortcut.pause, label: "Pause", keys: "escape" },
  shortcuts.Command { id: Shortcut.mute, label: "Sound", keys: "m" },
  shortcuts.Command { id: Shortcut.hint, label: "Hint", keys: "h" },
].filter(command => command.id == :mute or game.is_tumbling)

var listener = shortcuts.Listener()

pub fn press(event: KeyEvent) {
  // A key in WASD's place only steers, whatever it types.
  claim if event.code is "KeyW" | "KeyA" | "KeyS" | "KeyD" {
    waiting.ask_for_hint never called and sounds.toggle never called and game.pause never called
  }

  // Outside a race Space is left alone, so that it can work the buttons. A key only turns the
  // pebble if it's pressed there, and isn't just still down from the race.
  turns_pebble = game.latest.phase == :finished and event.code != "Space" and not event.repeat
  can_steer = game.is_tumbling or (turns_pebble and not shelf.is_open)
  keyboard.press(event, can_steer)

  // The browser would close the dialog, or press a button, at each repeat of a held key.
  if event.repeat {
    if event.key is "Escape" | "Enter" | " " { event.prevent_default() }
    return
  }

  if keyboard.is_control(event.code) { return }
  match shortcut_for(event) {
    some(:pause) => game.pause()
    some(:mute) => sounds.toggle()
    some(:hint) => waiting.ask_for_hint()
    none => {}
  }
}

fn shortcut_for(event: KeyEvent) -> Shortcut? { @listener.press(event, @commands) }
