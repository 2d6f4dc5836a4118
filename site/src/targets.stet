// An unseen button lies over each dish and gate, for the pointer, the keyboard and screen readers.
import ./aim
import ./layout { Point, middle, picture_size }
import ./session
import ./tray { Move }
import ./turn { Turn }
import ./words

live pours = session.tray.dishes().map(dish => Move.pour(dish))
live mixes = List.filled_by(session.tray.channels.size, channel => Move.open(channel))

// A sealed dish keeps its button, so that it can still be asked what it holds.
live targets = @pours + @mixes.filter(move => session.tray.allows(move))

// The arrow keys go on from here when no button has the focus, as when the one that was here has
// gone.
var last_focus = middle

// The group gets the focus when a button that has it is removed, or the bare wood is pressed.
pub view Targets() {
  task follow_hint {
    run while aim.is_hint

    focus_hint()
  }

  <div
    class="targets"
    role="group"
    aria-label="The tray"
    tabindex="-1"
    on.focus={focus_hint()}
    on.keydown={if event.target_is_self { press_key(event, none) }}
  >
    for move in @targets key id_of(move) { <Target move={move}/> }
  </div>
}

// A hint that's on show takes the focus from the rest of the tray, so the arrows go on from it.
// `:focus-within` won't do, since it also holds while Tab is between two buttons.
fn focus_hint() {
  is_on_tray = Window.find(".targets, .targets *", "id").any(((_, has_focus)) => has_focus)
  if is_on_tray and aim.is_hint and aim.move is some(move) { Window.focus(id_of(move)) }
}

view Target(move: Move) {
  var is_touched = false
  live center = session.layout.place(move)
  live width = session.layout.radius * (if move is :pour(_) { 2.0 } else { 0.84 })

  // A click with a count of 0 is a screen reader's, or what the browser has made of a chord such as
  // Ctrl+Enter. The second half of a double click is ignored, since it would make the other
  // player's move.
  fn press(click: PointerEvent) {
    if click.click_count == 0 {
      is_chord = click.alt or click.ctrl or click.meta
      play_by_key(if is_chord { aim.preview?.move else move } else { move })
    } else if @is_touched {
      aim.tap(move)
    } else if click.click_count == 1 {
      aim.play(move)
    }
  }

  fn take_focus() {
    @last_focus = @center
    aim.point_at(move)
  }

  <button
    id={id_of(move)}
    class="plain"
    aria-label={words.move_name(Turn { tray: session.tray, move })}
    aria-description={if move is :pour(dish) { words.contents(session.tray, dish) } else { "" }}
    aria-disabled={not session.can_play(move)}
    style.left="{percent(@center.x)}%"
    style.top="{percent(@center.y)}%"
    style.width="{percent(@width)}%"
    on.pointerenter={if not event.touch { aim.point_at(move) }}
    // With on.pointermove, the button would keep a press that slides off it, and play it.
    on.mousemove={aim.point_at(move)}
    on.pointerleave={if not event.touch { aim.leave(move) }}
    on.focus={take_focus()}
    on.blur={aim.leave(move)}
    on.pointerdown={@is_touched = event.touch}
    on.click={press(event)}
    on.keydown={press_key(event, move)}
  ></button>
}

fn percent(units: F64) -> F64 { 100.0 * units / picture_size }

fn id_of(move: Move) -> HtmlName {
  match move {
    :pour(dish) => "dish-{dish}"
    :open(channel) => "gate-{channel}"
  }
}

// An open gate has no button, so the keyboard goes on from a dish beside it.
fn play_by_key(move: Move) {
  if not session.can_play(move) { return }
  aim.play(move)
  if move is :open(channel) {
    Window.focus(id_of(:pour(session.tray.channels[channel].from)))
  }
}

// `focused` is none when the group itself has the focus.
fn press_key(event: KeyEvent, focused: Move?) {
  // These keys are the browser's, as Alt+Left is for going Back.
  if event.alt or event.ctrl or event.meta { return }
  if event.key is "Enter" | " " { confirm(event, focused) } else { step(event, focused) }
}

// The browser would click whatever has the focus, though the mouse may be showing another move.
fn confirm(event: KeyEvent, focused: Move?) {
  meant = if aim.preview is some(turn) { some(turn.move) } else { focused }
  move = meant else return
  event.prevent_default()
  if not event.repeat { play_by_key(move) }
}

fn step(event: KeyEvent, focused: Move?) {
  (x, y) = match event.key {
    "ArrowLeft" => (-1.0, 0.0)
    "ArrowRight" => (1.0, 0.0)
    "ArrowUp" => (0.0, -1.0)
    "ArrowDown" => (0.0, 1.0)
    else => return
  }

  event.prevent_default()
  start = focused.map(it => session.layout.place(it)) else @last_focus
  if session.layout.step(start, Point { x, y }, @targets) is some(next) {
    Window.focus(id_of(next))
  }
}
