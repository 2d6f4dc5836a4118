// The dialog that sets up a game. Nothing changes until its form is sent.
import widgets/dialog
import ./deal { Shape }
import ./game { Rival }
import ./pool { Side }
import ./search { Skill }
import ./session

pub view NewGame(on.close) {
  var shape = if session.game.opening is :dealt(current, _) { current } else { Shape.star }
  var skill: Skill? = session.game.rival?.skill
  var side = session.game.first_game().rival?.side.other() else Side.black
  var is_match = session.game.is_match()
  live at_stake = if session.game.is_match() { "match" } else { "game" }

  fn begin() {
    rival = @skill.map(it => Rival { side: @side.other(), skill: it })
    session.deal_afresh(@shape, rival, is_match: @is_match)
    on.close()
  }

  <dialog.Dialog class="setup" aria-label="Set up a game" on.close={on.close()}>
    <form on.submit={begin()}>
      <div class="settings">
        <h2>"A new tray"</h2>
        <fieldset>
          <legend>"Play"</legend>
          <Choice
            group="contest"
            title="One game"
            note="on one side"
            is_chosen={not @is_match}
            on.choose={@is_match = false}
          />
          <Choice
            group="contest"
            title="A match"
            note="on both sides"
            is_chosen={@is_match}
            on.choose={@is_match = true}
          />
        </fieldset>
        <fieldset>
          <legend>"Tray"</legend>
          for it in Shape.all {
            <Choice
              group="tray"
              title={it.title}
              note="{it.dishes} dishes"
              is_chosen={@shape == it}
              has_focus={@shape == it}
              on.choose={@shape = it}
            />
          }
        </fieldset>
        <fieldset class="opponents">
          <legend>"Opponent"</legend>
          for it in Skill.all {
            <Choice
              group="rival"
              title={it.title}
              note={manner(it)}
              is_chosen={@skill == it}
              on.choose={@skill = it}
            />
          }
          <Choice
            group="rival"
            title="A friend"
            note="one screen"
            is_chosen={@skill is none}
            on.choose={@skill = none}
          />
        </fieldset>
        <fieldset disabled={@skill is none}>
          <legend>"You play"</legend>
          for it in Side.all {
            <Choice
              group="side"
              title={it.title}
              note={part(it)}
              is_chosen={@side == it}
              on.choose={@side = it}
            />
          }
        </fieldset>
      </div>
      if session.game.is_under_way() {
        <p class="warning" role="alert">
          "Begin ends the {@at_stake} under way. It can't be brought back."
        </p>
      }
      <footer>
        <button type="button" on.click={on.close()}>"Cancel"</button>
        <button class="primary">"Begin"</button>
      </footer>
    </form>
  </dialog.Dialog>
}

view Choice(
  group: Literal,
  title: Str,
  note: Str,
  is_chosen: Bool,
  has_focus: Bool = false,
  on.choose,
) {
  <label>
    <input
      type="radio"
      name={group}
      aria-label={title}
      aria-description={note}
      checked={is_chosen}
      autofocus={has_focus}
      on.change={on.choose()}
    />
    <strong>{title}</strong>
    <small>{note}</small>
  </label>
}

table manner(skill: Skill) -> Str {
  :novice  => "greedy"
  :student => "wary"
  :master  => "farsighted"
}

table part(side: Side) -> Str {
  :black => "ink, and moves first"
  :clear => "water"
}
