// The keyboard's shortcuts. With these, the whole game can be played without a pointer.
import widgets/shortcuts { Command }
import ./game
import ./tank/space { Vector }

pub type Action = feed | frighten | swim_off | sweep(Vector) | follow_next | pause | hurry | guide

pub const all: List<Command<Action>> = [
  Command { id: :feed, label: "Feed the animal that you're following", keys: "f" },
  Command { id: :frighten, label: "Stir the water to frighten it", keys: "s" },
  Command { id: :swim_off, label: "Tell a polyp to swim off early", keys: "w" },
  Command {
    id: :sweep(Vector(0.0, 1.0)),
    label: "Send a current down past it",
    keys: "shift+down",
  },
  Command { id: :sweep(Vector(0.0, -1.0)), label: "Send one up", keys: "shift+up" },
  Command { id: :sweep(Vector(-1.0, 0.0)), label: "Send one to the left", keys: "shift+left" },
  Command { id: :sweep(Vector(1.0, 0.0)), label: "Send one to the right", keys: "shift+right" },
  Command { id: :follow_next, label: "Follow the next animal", keys: "n" },
  Command { id: :pause, label: "Pause or resume", keys: "p" },
  Command { id: :hurry, label: "Hurry or slow down", keys: "h" },
  Command { id: :guide, label: "Open this guide", keys: "?" },
]

var listener = shortcuts.Listener()

pub fn press(event: KeyEvent) {
  chosen = @listener.press(event, all) else return

  // A key that's held down mustn't empty the pantry.
  if event.repeat { return }
  match chosen {
    :feed => game.feed_followed()
    :frighten => game.frighten_followed()
    :swim_off => game.tell_followed_to_swim()
    :sweep(direction) => game.sweep_past_followed(direction)
    :follow_next => game.follow_next()
    :pause => game.toggle_pause()
    :hurry => game.toggle_hurry()
    :guide => game.open_guide()
  }
}
