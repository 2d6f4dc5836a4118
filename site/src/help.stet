// The rules, as a player needs them.
import widgets/dialog

// The children list the keyboard's shortcuts.
pub view Help(children: view(), on.close) {
  <dialog.Dialog aria-label="The rules" on.close={on.close()}>
    <h2 tabindex="-1" autofocus>"Mix it to your shade"</h2>
    <p>"On your turn, do one of two things."</p>
    <ul>
      <li>
        <strong>"Pour. "</strong>
        "Black grinds a measure of ink into a dish. Clear adds a measure of water."
      </li>
      <li>
        <strong>"Open a channel. "</strong>
        "Press a brass gate, and the two sides mix evenly. The channel stays open, so its dishes "
        "are now one pool. They share every pour, and fill together."
      </li>
    </ul>
    <p>
      "A dish is " <strong>"sealed"</strong> " for good when it holds five measures. "
      "It's Black's if more than half is ink, Clear's if less is, and nobody's at exactly half. "
      "When all are sealed, the side with more dishes wins."
    </p>
    <h3>"Reading a dish"</h3>
    <ul>
      <li><strong>"5/7"</strong>" means that 5 of the 7 measures in its pool are ink."</li>
      <li>
        <strong>"+3"</strong>
        " is the lead, in measures. Mix a dark +3 with a pale +1, and both become a dark +2."
      </li>
      <li>
        <strong>"The rim"</strong>
        " shows how full it is, with ink on the left and water on the right."
      </li>
      <li>
        <strong>"A red number"</strong>
        " marks the mix that tips the most dishes your way, if one tips several."
      </li>
    </ul>
    <h3>"Swapping sides"</h3>
    <p>
      "On your turn against an opponent, " <strong>"Swap sides"</strong>
      " gives you its side, with all that side's moves and dishes, and gives it yours. "
      "A swap isn't a move, so the opponent plays next. Take back doesn't undo it, "
      "but you can swap again on your turn. You can't swap in a study, or in game 2 of a match."
    </p>
    <h3>"A match"</h3>
    <p>
      "A match, under New game, is two games on one deal. In the return game the sides change, "
      "and Black still moves first. Your total is the dishes sealed for you in both games, "
      "and the higher total takes the match, whoever won each game."
    </p>
    <p>
      "So every dish counts, and the opponent and the hints play for dishes. "
      "You can take moves back within a game, but not from game 2 into game 1."
    </p>
    <div class="wide-only">
      <h3>"Keys"</h3>
      <p>"Tab to the tray, move with the arrows, and play the move on show with Enter."</p>
      children()
    </div>
    <footer><button class="primary" on.click={on.close()}>"Back to the tray"</button></footer>
  </dialog.Dialog>
}
