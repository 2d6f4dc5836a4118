// The buttons under the score, and their keys.
import icons { Icon }
import widgets/shortcuts { Command }
import ./aim
import ./help { Help }
import ./new_game { NewGame }
import ./session
import ./studies { Studies }

type Popup = new_game | studies | help
type Action = hint | take_back | swap_sides | help

const commands: List<Command<Action>> = [
  Command { id: Action.hint, label: "Hint", keys: "h" },
  Command { id: Action.take_back, label: "Take back", keys: "u" },
  Command { id: Action.swap_sides, label: "Swap sides", keys: "s" },
  Command { id: Action.help, label: "The rules", keys: "?" },
]

var popup: Popup? = none
var listener = shortcuts.Listener()

pub fn hear_key(event: KeyEvent) {
  // A key that's held counts once, since nothing brings back a move that was taken back.
  if event.repeat { return }
  match @listener.press(event, commands) {
    some(:hint) => aim.ask_for_hint()
    some(:take_back) => session.take_back()
    some(:swap_sides) => swap_sides()
    some(:help) => @popup = Popup.help
    none => return
  }
}

// Swaps can lead back to the game that a hint or a first tap was for, so those go for good.
fn swap_sides() {
  if not session.game.can_swap_sides() { return }
  aim.drop_hint_and_first_tap()
  session.swap_sides()
}

pub view Controls() {
  <div class="controls">
    <button
      disabled={not session.is_persons_turn}
      aria-busy={aim.ask_for_hint.running}
      on.click={aim.ask_for_hint()}
    >
      <Icon name={icons.lightbulb}/>"Hint"
    </button>
    <button disabled={not session.game.can_take_back()} on.click={session.take_back()}>
      <Icon name={icons.undo_2}/>"Take back"
    </button>
    <button disabled={not session.game.can_swap_sides()} on.click={swap_sides()}>
      <Icon name={icons.arrow_left_right}/>"Swap sides"
    </button>
    <button on.click={@popup = Popup.new_game}>"New game"</button>
    <button on.click={@popup = Popup.studies}>"Studies"</button>
    <button on.click={@popup = Popup.help}>"How to play"</button>
  </div>
  if @popup is some(:help) {
    <Help on.close={@popup = none}><shortcuts.Sheet commands={commands}/></Help>
  }
  if @popup is some(:new_game) { <NewGame on.close={@popup = none}/> }
  if @popup is some(:studies) { <Studies on.close={@popup = none}/> }
}
