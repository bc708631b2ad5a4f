// The keyboard's shortcuts.
import widgets/shortcuts { Command, Listener }
import ./console

pub type Order = play | step | xray | help

pub const all: List<Command<Order>> = [
  Command { id: Order.play, label: "Play or pause", keys: "p" },
  Command { id: Order.step, label: "Step one minute", keys: "n" },
  Command { id: Order.xray, label: "Turn the X-ray on or off", keys: "x" },
  Command { id: Order.help, label: "Show this guide", keys: "?" },
]

// A Listener takes a drop-down list for a text field, and leaves it every letter. The list would
// then choose the option that begins with the key, so N would choose "Never".
pub fn order_of(edit listener: Listener, key: KeyEvent) -> Order? {
  is_on_list = Window.find("select", "").any(((_, has_focus)) => has_focus)
  if not is_on_list { return listener.press(key, all) }

  // With Shift a letter is no shortcut, but it would choose just the same.
  unshifted = shortcuts.keys_of(KeyEvent { ..key, shift: false })
  if all.any(command => command.keys == unshifted) { key.prevent_default() }
  listener.press(KeyEvent { ..key, in_text_field: false }, all)
}

pub fn run(order: Order) {
  match order {
    :play => console.toggle_playing()
    :step => console.step()
    :xray => console.toggle_xray()
    :help => console.show_guide()
  }
}
