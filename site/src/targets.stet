// An unseen button lies over each dish and gate, for the pointer, the keyboard and screen readers.
import ./aim
import ./layout { Point, middle, picture_size }
import ./session
import ./tray { Move }
import ./turn { Turn }
import ./words

live pours = session.tray.dishes().map(dish => Move.pour(dish))
live mixes = List.filled_by(session.tray.channels.size, channel => Move.open(channel))

// A sealed dish keeps its button, so that it can still be asked what it holds.
live targets = @pours + @mixes.filter(move => session.tray.allows(move))

// The arrow keys go on from here when no button has the focus, as when the one that was here has
// gone.
var last_focus = middle

// The group gets the focus when a button that has it is removed, or the bare wood is pressed.
pub view Targets() {
  task follow_hint {
    run while aim.current?.is_hint == true

    focus_hint()
  }

  <div
    class="targets"
    role="group"
    aria-label="The tray"
    tabindex="-1"
    on.focus={focus_hint()}
    on.keydown={if event.target_is_self { hear_key(event, none) }}
  >
    for move in @targets key id_of(move) { <Target move={move}/> }
  </div>
}

// A hint that's on show takes the focus from the rest of the tray, so the arrows go on from it.
// `:focus-within` won't do, since it also holds while Tab is between two buttons.
fn focus_hint() {
  is_on_tray = Window.find(".targets, .targets *", "id").any(((_, has_focus)) => has_focus)
  if is_on_tray and aim.current is some(aimed) and aimed.is_hint { Window.focus(id_of(aimed.move)) }
}

view Target(move: Move) {
  var is_touched = false
  live center = session.layout.place(move)
  live width = session.layout.radius * (if move is :pour(_) { 2.0 } else { 0.84 })

  // A click with a count of 0 is a screen reader's, or what the browser has made of a chord such as
  // Ctrl+Enter.
  fn hear_click(click: PointerEvent) {
    if click.click_count > 0 {
      if @is_touched { press_by_finger(move) } else { press_by_mouse(move, click) }
    } else if click.alt or click.ctrl or click.meta {
      press_by_key(move)
    } else {
      press_by_screen_reader(move)
    }
  }

  fn take_focus() {
    @last_focus = @center
    aim.point_at(move)
  }

  <button
    id={id_of(move)}
    class="plain"
    aria-label={words.move_name(Turn { tray: session.tray, move })}
    aria-description={if move is :pour(dish) { words.contents(session.tray, dish) } else { "" }}
    aria-disabled={not session.can_play(move)}
    style.left="{percent(@center.x)}%"
    style.top="{percent(@center.y)}%"
    style.width="{percent(@width)}%"
    on.pointerenter={if not event.touch { aim.point_at(move) }}
    // With on.pointermove, the button would keep a press that slides off it, and play it.
    on.mousemove={aim.point_at(move)}
    on.pointerleave={if not event.touch { aim.leave(move) }}
    on.focus={take_focus()}
    on.blur={aim.leave(move)}
    on.pointerdown={@is_touched = event.touch}
    on.click={hear_click(event)}
    on.keydown={hear_key(event, move)}
  ></button>
}

fn percent(units: F64) -> F64 { 100.0 * units / picture_size }

fn id_of(move: Move) -> HtmlName {
  match move {
    :pour(dish) => "dish-{dish}"
    :open(channel) => "gate-{channel}"
  }
}

// The second half of a double click is ignored, since it would make the other player's move.
fn press_by_mouse(move: Move, click: PointerEvent) {
  if click.click_count == 1 { play(move) }
}

// A finger can't hover, so its first tap shows the move, and its second makes it.
fn press_by_finger(move: Move) {
  is_second_tap = aim.current is some(aimed) and aimed.is_first_tap and aimed.move == move
  if is_second_tap { play(move) } else { aim.tap(move) }
}

fn press_by_screen_reader(named: Move) { play_and_keep_focus(named) }

fn press_by_key(focused: Move?) {
  if move_for_key(focused) is some(move) { play_and_keep_focus(move) }
}

// A key plays the move on show, or else the one that has the focus.
fn move_for_key(focused: Move?) -> Move? {
  if aim.on_show is some(turn) { turn.move } else { focused }
}

fn play(move: Move) {
  if not session.can_play(move) { return }
  aim.drop_pointer()
  session.play(move)
}

// An open gate has no button, so the focus goes on to a dish beside it.
fn play_and_keep_focus(move: Move) {
  if not session.can_play(move) { return }
  play(move)
  if move is :open(channel) {
    Window.focus(id_of(:pour(session.tray.channels[channel].from)))
  }
}

// `focused` is none when the group itself has the focus.
fn hear_key(event: KeyEvent, focused: Move?) {
  // These keys are the browser's, as Alt+Left is for going Back.
  if event.alt or event.ctrl or event.meta { return }
  if event.key is "Enter" | " " {
    hear_enter_or_space(event, focused)
  } else {
    hear_arrow(event, focused)
  }
}

// The browser would click whatever has the focus, though the mouse may be showing another move.
fn hear_enter_or_space(event: KeyEvent, focused: Move?) {
  if move_for_key(focused) is none { return }
  event.prevent_default()
  if not event.repeat { press_by_key(focused) }
}

fn hear_arrow(event: KeyEvent, focused: Move?) {
  (x, y) = match event.key {
    "ArrowLeft" => (-1.0, 0.0)
    "ArrowRight" => (1.0, 0.0)
    "ArrowUp" => (0.0, -1.0)
    "ArrowDown" => (0.0, 1.0)
    else => return
  }

  event.prevent_default()
  start = focused.map(it => session.layout.place(it)) else @last_focus
  if session.layout.step(start, Point { x, y }, @targets) is some(next) {
    Window.focus(id_of(next))
  }
}
