// The notices that show over the page.
import widgets/toasts
import ../tank/tank { Tank }
import ../words/names { name_of }
import ../words/voyage

// A death is easy to miss in a busy tank, so the followed animal's is announced.
pub fn announce_death(tank: Tank, followed: Size) {
  subject = tank.colony.animals[followed]
  if subject.fate() == :dead and subject.last_tick() == tank.tick() {
    toasts.show("{name_of(followed)} has died.")
  }
}

// Returns whether any medusa left on the latest tick.
pub fn announce_departures(tank: Tank) -> Bool {
  farewell = voyage.news(tank) else return false
  toasts.show(farewell, kind: :success)
  true
}

pub fn announce_empty_pantry() {
  toasts.show("The pantry is empty. A meal hatches every three days.")
}
