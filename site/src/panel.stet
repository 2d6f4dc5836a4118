// The column beside the tray, with the score, whose turn it is and the moves so far.
import ./controls { Controls }
import ./match_words
import ./pool { Side }
import ./prompt { Prompt }
import ./session
import ./standings { Player }
import ./words

pub view Panel() {
  <aside class="panel">
    if session.game.is_match() { <Standing/> }
    <div class="scores">
      <Score side={:black}/>
      <Reference/>
      <Score side={:clear}/>
    </div>
    <Prompt/>
    <Controls/>
    <History/>
  </aside>
}

view Standing() {
  <div class="standing" aria-live="polite">
    <p>{match_words.totals(session.game)}</p>
    if match_words.out_of_reach(session.game) is some(news) { <p class="decided">{news}</p> }
  </div>
}

view Score(side: Side) {
  live tray = session.tray

  <div class="score {side.name}" class.to-move={@tray.turn == side and not @tray.is_finished()}>
    <span>{player_name(side)}</span>
    <strong>"{@tray.score(side)}"</strong>
    <small>"{@tray.leaning(side)} leaning"</small>
  </div>
}

fn player_name(side: Side) -> Text {
  game = session.game
  if game.rival is some(rival) {
    return "{side.title} · {if rival.side == side { rival.skill.title } else { "you" }}"
  }

  if not game.is_match() { return side.title }
  player = if standings.side_of(game, :one) == side { Player.one } else { Player.two }
  "{side.title} · {match_words.name(game, player)}"
}

view Reference() {
  live unowned = session.tray.score(none)

  <div class="reference">
    <span class="swatch">"1/2"</span>
    <small>"Reference gray"</small>
    if @unowned > 0 { <small class="unowned">"{@unowned} for neither"</small> }
  </div>
}

view History() {
  <div class="history">
    <header>
      <h3>"Moves"</h3>
      <small class="measures">
        "On the tray: {session.tray.ink()} ink, {session.tray.water()} water"
      </small>
    </header>
    if session.turns.is_empty() { <p class="faded">"The water is still."</p> }
    <ol reversed aria-live="polite">
      for index, turn in reverse session.turns key index {
        <li class="by-{turn.tray.turn.name}">
          "{words.move_name(turn)}. " <span class="faded">{words.outcome(turn)}</span>
        </li>
      }
    </ol>
  </div>
}
