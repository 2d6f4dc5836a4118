// Black Water, Clear Water: a territory game for two, played with ink and water.
import ./board { Board }
import ./controls
import ./game { Game }
import ./paint/brush
import ./panel { Panel }
import ./session
import ./thinking

with brush.Lettering = brush.OnCanvas {}

// Any move that's made for the rival is what the rival that was chosen thought of, in that game.
claim before session.play_in(game, move) {
  if game.is_rival(game.tray().turn) {
    any thinking.think(weighed, skill) returned found {
      weighed == game and game.rival?.skill == skill and found == move
    }
  }
}

claim never uses Game.play except [session.play_in]

view Page() {
  <main class="light" on.keydown={controls.hear_key(event)}>
    <header>
      <h1>"Black Water, " <span>"Clear Water"</span></h1>
    </header>
    <Board/>
    <Panel/>
  </main>
}
