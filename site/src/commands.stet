// The keyboard's shortcuts.
import widgets/shortcuts { Command }
import ./session

pub type Action = toggle_clock | skip_ahead | follow_advice

pub const all: List<Command<Action>> = [
  Command { id: :toggle_clock, label: "Run or pause", keys: "p" },
  Command { id: :skip_ahead, label: "Skip ahead", keys: "s" },
  Command { id: :follow_advice, label: "Follow the advice", keys: "a" },
]

var listener = shortcuts.Listener()

pub fn hear(key: KeyEvent) {
  if session.current.is_over() { return }
  chosen = @listener.press(key, all) else return
  match chosen {
    :toggle_clock => session.toggle_clock()
    :skip_ahead => session.skip_ahead()
    :follow_advice => session.follow_advice()
  }
}
