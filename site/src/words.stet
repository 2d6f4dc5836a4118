// What the page says about dishes and moves.
import ./pool { Pool, Side }
import ./tray { Tray }
import ./turn { Turn }

pub fn letter(dish: Int) -> Text { "{Char(u8(dish) + 'A')}" }

// Gives "A", "A and B" or "A, B and C". A longer list than the eye can take in is just counted.
pub fn letters(dishes: [Int]) -> Text {
  if dishes.size > 4 { return "{dishes.size} dishes" }
  var names = dishes.map(letter)
  last = names.pop() else return ""
  if names.is_empty() { last } else { "{names.join(", ")} and {last}" }
}

pub fn move_name(turn: Turn) -> Text {
  match turn.move {
    :pour(dish) if turn.tray.turn == :black => "Grind ink into {letter(dish)}"
    :pour(dish) => "Add water to {letter(dish)}"
    :open(index) => {
      channel = turn.tray.channels[index]
      "Open {letter(channel.from)}–{letter(channel.to)}"
    }
  }
}

pub fn outcome(turn: Turn) -> Text {
  pool = turn.pool()
  (reached, swayed) = (letters(turn.reached()), letters(turn.swayed()))
  effect = match pool.leader() {
    owner if pool.is_sealed() => "Seals {reached} for {owner_name(owner)}"
    leader if swayed.is_empty() => "Leaves {reached} {tone(leader)}"
    some(leader) => "Tips {swayed} to {leader.title}"
    none => "Makes {swayed} even"
  }

  "{effect}, at {pool.shade().written()} ink."
}

pub fn contents(tray: Tray, dish: Int) -> Text {
  pool = tray.pool(dish)
  name = letter(dish)
  if pool.is_sealed() {
    return "{name} is sealed for {owner_name(pool.leader())}, at {pool.shade().written()} ink."
  }

  ink = pool.ink_each().in_lowest_terms().written()
  water = pool.water_each().in_lowest_terms().written()
  holder = if pool.dishes == 1 { "It" } else { "Its pool of {letters(tray.dishes_with(dish))}" }
  "{name} holds {ink} ink and {water} water. {holder} has room for {pool.room()} more."
}

// The measures by which one side leads in a pool.
pub fn lead(pool: Pool) -> Text {
  if pool.leader() is none { "even" } else { "+{(pool.ink - pool.water).abs()}" }
}

pub fn verdict(tray: Tray) -> Text {
  winner = tray.winner() else return "It's a draw"
  "{winner.title} wins, {tray.score(winner)} to {tray.score(winner.other())}"
}

fn owner_name(owner: Side?) -> Str { owner?.title else "neither side" }

table tone(leader: Side?) -> Str {
  some(:black) => "dark"
  some(:clear) => "pale"
  none         => "even"
}
