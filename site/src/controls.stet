// The buttons under the score, and their keys.
import icons { Icon }
import widgets/shortcuts { Command }
import ./aim
import ./new_game { NewGame }
import ./session

type Action = hint | take_back

const commands: List<Command<Action>> = [
  Command { id: Action.hint, label: "Hint", keys: "h" },
  Command { id: Action.take_back, label: "Take back", keys: "u" },
]

var listener = shortcuts.Listener()

pub fn press_key(event: KeyEvent) {
  match @listener.press(event, commands) {
    some(:hint) => aim.ask_for_hint()
    some(:take_back) => session.take_back()
    none => return
  }
}

pub view Controls() {
  var is_setting_up = false

  <div class="controls">
    <button
      disabled={not session.is_persons_turn}
      aria-busy={aim.ask_for_hint.running}
      on.click={aim.ask_for_hint()}
    >
      <Icon name={icons.lightbulb}/>"Hint"
    </button>
    <button disabled={not session.game.can_take_back()} on.click={session.take_back()}>
      <Icon name={icons.undo_2}/>"Take back"
    </button>
    <button on.click={@is_setting_up = true}>"New game"</button>
  </div>
  if @is_setting_up { <NewGame on.close={@is_setting_up = false}/> }
}
