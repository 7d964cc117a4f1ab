// The keyboard's shortcuts. With these, the whole game can be played without a pointer.
import widgets/shortcuts { Command }
import ./game

pub type Action = feed | frighten | follow_next | pause | hurry | guide

pub const all: List<Command<Action>> = [
  Command { id: :feed, label: "Feed the animal that you're following", keys: "f" },
  Command { id: :frighten, label: "Stir the water to frighten it", keys: "s" },
  Command { id: :follow_next, label: "Follow the next animal", keys: "n" },
  Command { id: :pause, label: "Pause or resume", keys: "p" },
  Command { id: :hurry, label: "Hurry or slow down", keys: "h" },
  Command { id: :guide, label: "Open this guide", keys: "?" },
]

var listener = shortcuts.Listener()

pub fn press(event: KeyEvent) {
  chosen = @listener.press(event, all) else return

  // A key that's held down mustn't empty the pantry.
  if event.repeat { return }
  match chosen {
    :feed => game.feed_followed()
    :frighten => game.frighten_followed()
    :follow_next => game.follow_next()
    :pause => game.toggle_pause()
    :hurry => game.toggle_hurry()
    :guide => game.open_guide()
  }
}
