// An unseen button lies over each dish and gate, for the pointer, the keyboard and screen readers.
import ./aim
import ./layout { picture_size }
import ./session
import ./tray { Move }
import ./turn { Turn }
import ./words

pub view Targets() {
  for dish in session.tray.dishes() {
    <Target move={:pour(dish)} aria-description={words.contents(session.tray, dish)}/>
  }
  for channel in 0..session.tray.channels.size {
    if session.tray.allows(:open(channel)) { <Target move={:open(channel)}/> }
  }
}

view Target(move: Move, ...button) {
  var is_touched = false
  live center = session.layout.place(move)
  live width = session.layout.radius * (if move is :pour(_) { 2.0 } else { 0.84 })

  // A key makes a click with a count of 0. The second half of a double click is ignored, since it
  // would make the other player's move.
  fn press(click_count: Int) {
    if @is_touched and click_count > 0 { aim.tap(move) } else if click_count <= 1 { aim.play(move) }
  }

  <button
    class="plain"
    aria-label={words.move_name(Turn { tray: session.tray, move })}
    aria-disabled={not session.can_play(move)}
    style.left="{percent(@center.x)}%"
    style.top="{percent(@center.y)}%"
    style.width="{percent(@width)}%"
    on.pointerenter={if not event.touch { aim.point_at(move) }}
    on.pointerleave={if not event.touch { aim.leave(move) }}
    on.focus={aim.point_at(move)}
    on.blur={aim.leave(move)}
    on.pointerdown={@is_touched = event.touch}
    on.click={press(event.click_count)}
    ...
  ></button>
}

fn percent(units: F64) -> F64 { 100.0 * units / picture_size }
