// The column beside the tray, with the score, whose turn it is and the moves so far.
import ./pool { Side }
import ./session
import ./words

pub view Panel() {
  <aside class="panel">
    <div class="scores">
      <Score side={:black}/>
      <Reference/>
      <Score side={:clear}/>
    </div>
    <Prompt/>
    <History/>
  </aside>
}

view Score(side: Side) {
  live tray = session.tray

  <div class="score {side.name}" class.to-move={@tray.turn == side and not @tray.is_finished()}>
    <span>{side.title}</span>
    <strong>"{@tray.score(side)}"</strong>
    <small>"{@tray.leaning(side)} leaning"</small>
  </div>
}

view Reference() {
  live unowned = session.tray.score(none)

  <div class="reference">
    <span class="swatch">"1/2"</span>
    <small>"Reference gray"</small>
    if @unowned > 0 { <small class="unowned">"{@unowned} for neither"</small> }
  </div>
}

live headline = if session.tray.is_finished() {
  words.verdict(session.tray)
} else {
  "{session.tray.turn.title} to move"
}

view Prompt() {
  live pour = if session.tray.turn == :black { "Grind ink into" } else { "Add water to" }

  <div class="prompt">
    <h2 role="status">{@headline}</h2>
    if session.tray.is_finished() {
      <p>"Every dish is sealed."</p>
    } else {
      <p>"{@pour} a dish, or open a brass gate to mix two neighbors."</p>
      <p class="faded">
        "Five measures seal a dish. It's Black's if it's darker than the reference, and Clear's if it's paler."
      </p>
    }
  </div>
}

view History() {
  <div class="history">
    <header>
      <h3>"Moves"</h3>
      <small class="totals">
        "On the tray: {session.tray.ink()} ink, {session.tray.water()} water"
      </small>
    </header>
    if session.turns.is_empty() { <p class="faded">"The water is still."</p> }
    <ol reversed aria-live="polite">
      for index, turn in reverse session.turns key index {
        <li class="by-{turn.tray.turn.name}">
          "{words.move_name(turn)}. " <span class="faded">{words.outcome(turn)}</span>
        </li>
      }
    </ol>
  </div>
}
