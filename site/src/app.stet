// Black Water, Clear Water: a territory game for two, played with ink and water.
import ./board { Board }
import ./controls
import ./panel { Panel }

view Page() {
  <main class="light" on.keydown={controls.press_key(event)}>
    <header>
      <h1>"Black Water, " <span>"Clear Water"</span></h1>
    </header>
    <Board/>
    <Panel/>
  </main>
}
