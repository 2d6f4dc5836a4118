// An unseen button lies over each dish and gate, for the pointer, the keyboard and screen readers.
import ./layout { picture_size }
import ./session
import ./tray { Move }
import ./turn { Turn }
import ./words

pub view Targets() {
  for dish in session.tray.dishes() {
    <Target move={:pour(dish)} aria-description={words.contents(session.tray, dish)}/>
  }
  for channel in 0..session.tray.channels.size {
    if session.tray.allows(:open(channel)) { <Target move={:open(channel)}/> }
  }
}

view Target(move: Move, ...button) {
  live center = session.layout.place(move)
  live width = session.layout.radius * (if move is :pour(_) { 2.0 } else { 0.84 })

  <button
    class="plain"
    aria-label={words.move_name(Turn { tray: session.tray, move })}
    aria-disabled={not session.can_play(move)}
    style.left="{percent(@center.x)}%"
    style.top="{percent(@center.y)}%"
    style.width="{percent(@width)}%"
    on.click={press(move, event)}
    ...
  ></button>
}

fn percent(units: F64) -> F64 { 100.0 * units / picture_size }

// The second half of a double click would make the other player's move.
fn press(move: Move, event: PointerEvent) {
  if event.click_count <= 1 { session.play(move) }
}
