// Says whose turn it is, and what the move that they're considering would do.
import ./aim { Aim }
import ./deal { Shape }
import ./match_words
import ./session
import ./standings
import ./study { Study }
import ./turn { Turn, tipped_by }
import ./words

live headline = if standings.is_over(session.game) {
  match_words.verdict(session.game)
} else if session.tray.is_finished() {
  words.verdict(session.tray)
} else if session.is_rivals_turn {
  "{session.tray.turn.title} is thinking…"
} else if session.game.rival is none {
  "{session.tray.turn.title} to move"
} else {
  "Your move, as {session.tray.turn.title}"
}

pub view Prompt() {
  <div class="prompt">
    <h2 role="status">{@headline}</h2>
    if session.tray.is_finished() {
      match session.game.opening {
        :dealt(shape, _) if session.game.is_return_game() => <MatchEnding shape={shape}/>
        :dealt(shape, _) => <GameEnding shape={shape}/>
        :study(study) => <StudyEnding study={study}/>
      }
    } else if aim.current is some(aimed) and (aim.on_show is not none or aimed.move is :pour(_)) {
      <Forecast aimed={aimed}/>
    } else if session.is_rivals_turn {
      <p class="faded">"It's weighing every pour and every mix."</p>
    } else {
      <Advice/>
    }
  </div>
}

view Forecast(aimed: Aim) {
  if aim.on_show is some(turn) {
    <p>
      if aimed.is_hint { <span class="notable">"Hint: "</span> }
      <strong>"{words.move_name(turn)}. "</strong>
      {words.outcome(turn)}
    </p>
    if aimed.is_first_tap { <p class="notable">"Tap it again to play."</p> }
  }
  if aimed.move is :pour(dish) { <p class="faded">{words.contents(session.tray, dish)}</p> }
}

view Advice() {
  live tray = session.tray
  live pour = if @tray.turn == :black { "Grind ink into" } else { "Add water to" }

  <p>"{@pour} a dish, or open a brass gate to mix two neighbors."</p>
  if session.best_mixes.first() is some(channel) {
    mix = words.move_name(Turn { tray: @tray, move: :open(channel) })
    <p class="notable">"{mix} to tip {tipped_by(@tray, channel)} dishes at once."</p>
  } else if session.game.study() is some(study) {
    <p class="faded"><strong>"Study {Int(study) + 1}, {study.title}. "</strong>{study.clue}</p>
  } else {
    <p class="faded">
      "Five measures seal a dish. It's Black's if it's darker than the reference, "
      "and Clear's if it's paler. "
      if session.game.is_match() {
        "The higher total takes the match."
      } else {
        "The side with more dishes wins."
      }
    </p>
  }
}

view GameEnding(shape: Shape) {
  live game = session.game

  match (@game.rival, session.tray.winner()) {
    (some(rival), some(winner)) if winner == rival.side => {
      <p>
        "The {rival.skill.title} takes this tray. You can take moves back to see where it turned."
      </p>
    }
    (some(rival), some(_)) => <p>"You have beaten the {rival.skill.title}."</p>
    else => <p>"Every dish is sealed."</p>
  }
  if @game.is_match() {
    <button class="primary" on.click={session.begin_return_game()}>"Play the return game"</button>
  } else {
    <button class="primary" on.click={session.deal_afresh(shape, @game.rival)}>"Play again"</button>
  }
}

view MatchEnding(shape: Shape) {
  live first_rival = session.game.first_game().rival

  <p>{match_words.both_games(session.game)}</p>
  <button class="primary" on.click={session.deal_afresh(shape, @first_rival, is_match: true)}>
    "New match"
  </button>
}

view StudyEnding(study: Study) {
  if session.tray.winner() != study.side {
    <p>"There is a way to win. {study.clue}"</p>
    <button class="primary" on.click={session.begin_study(study)}>"Try again"</button>
  } else if study.next() is some(next) {
    <p>"You have solved “{study.title}”."</p>
    <button class="primary" on.click={session.begin_study(next)}>"Next study"</button>
  } else {
    <p>"You have solved the last study. The Master is waiting, under New game."</p>
  }
}
