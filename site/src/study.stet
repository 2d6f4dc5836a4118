// Studies are small trays to solve. In each, just one first move wins against the best replies.
import ./layout { Layout }
import ./pool { Pool, Side }
import ./tray { Tray }

pub table Study | title: Str         | side: Side | clue: Str {
  measure       | "The last measure" | :black     | "One dish will go to whoever fills it."
  spare         | "Ink to spare"     | :black     | "A dish needs to lead by only one measure."
  gift          | "A gift"           | :clear     | "A sealed dish can't stain its neighbors."
  crossing      | "The crossing"     | :black     | "The easy dish can wait."
  shoulder      | "Side by side"     | :clear     | "A weak dish is safer with a strong friend."
  grays         | "Three grays"      | :black     | "Which water could do the most harm?"
}

pub fn Study.layout(self) -> Layout {
  match self {
    :measure | :spare => Layout([1, 2])
    :gift => Layout([1, 2, 1])
    :crossing => Layout([2, 1, 2])
    :shoulder => Layout([2, 3])
    :grays => Layout([2, 3, 2])
  }
}

// Each dish's ink and water. Saved games rely on these (see saves.tests).
fn Study.contents(self) -> List<(Int, Int)> {
  match self {
    :measure => [(1, 3), (2, 1), (2, 2)]
    :spare => [(1, 3), (1, 2), (3, 0)]
    :gift => [(0, 3), (1, 2), (4, 0), (2, 1)]
    :crossing => [(1, 2), (1, 3), (1, 2), (2, 2), (4, 0)]
    :shoulder => [(3, 1), (0, 4), (2, 2), (3, 0), (1, 2)]
    :grays => [(2, 2), (2, 2), (3, 0), (0, 4), (4, 0), (0, 4), (2, 2)]
  }
}

pub fn Study.tray(self) -> Tray {
  Tray(@contents().map(((ink, water)) => Pool { ink, water }), @layout().channels, @side)
}

pub fn Study.next(self) -> Study? { Study.all.get(Int(self) + 1) }
