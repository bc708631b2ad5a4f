// The keyboard's shortcuts.
import widgets/shortcuts { Command }
import ./console

pub type Order = play | step | xray | help

pub const all: List<Command<Order>> = [
  Command { id: Order.play, label: "Play or pause", keys: "p" },
  Command { id: Order.step, label: "Step one minute", keys: "n" },
  Command { id: Order.xray, label: "Turn the X-ray on or off", keys: "x" },
  Command { id: Order.help, label: "Show this guide", keys: "?" },
]

pub fn run(order: Order) {
  match order {
    :play => console.toggle_playing()
    :step => console.step()
    :xray => console.toggle_xray()
    :help => console.show_guide()
  }
}
