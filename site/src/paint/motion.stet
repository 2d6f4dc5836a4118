// What the picture remembers from one frame to the next.
import ../pool { Side }
import ../tray { Tray }
import ../turn { Turn }
import ./look { Look }

const seconds_to_pour = 1.3
const seconds_to_open = 0.5

// `progress` runs from 0 to 1.
pub data Splash { dish: Int, side: Side, progress: F64 = 0.0 }

// `openings` says how far each channel has opened, from 0 to 1.
pub data Motion { looks: List<Look>, openings: List<F64>, turns_seen: Int, splash: Splash? = none }

// Everything starts at rest.
pub fn Motion.new(tray: Tray, turns: [Turn]) -> Motion {
  Motion {
    looks: tray.dishes().map(dish => Look(tray.pool(dish), F64(dish) * 7.3)),
    openings: tray.channels.map(it => if tray.are_joined(it.from, it.to) { 1.0 } else { 0.0 }),
    turns_seen: turns.size,
  }
}

pub fn Motion.advance(edit self, tray: Tray, turns: [Turn], seconds: F64) {
  rest = Motion(tray, turns)
  if (@looks.size, @openings.size) != (rest.looks.size, rest.openings.size) { self = rest }
  for dish in tray.dishes() { @looks[dish].flow_toward(tray.pool(dish), seconds) }
  for channel, goal in rest.openings {
    @openings[channel] = min(goal, @openings[channel] + seconds / seconds_to_open)
  }

  if edit @splash is some(splash) { splash.progress += seconds / seconds_to_pour }
  if turns.size < @turns_seen or (@splash?.progress else 0.0) >= 1.0 { @splash = none }
  if turns.size > @turns_seen and turns.last()?.move is some(:pour(dish)) {
    @splash = Splash { dish, side: tray.turn.other() }
  }

  @turns_seen = turns.size
}
