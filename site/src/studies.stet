// The list of studies, and which of them have been solved.
import json { Json }
import storage
import widgets/dialog
import ./session
import ./study { Study }

data Progress { solved: List<Study> = [] }
Progress is Json

live progress = storage.slot("studies", Progress {})

task note_solution {
  restart on session.game

  study = session.game.study() else return
  if session.tray.winner() != study.side { return }
  @progress.change(it => if not it.solved.has(study) { it.solved.push(study) })
}

pub view Studies(on.close) {
  live at_stake = if session.game.is_match() { "whole match" } else { "game" }

  fn begin(study: Study) {
    session.begin_study(study)
    on.close()
  }

  <dialog.Dialog aria-label="Choose a study" on.close={on.close()}>
    <h2>"Six studies"</h2>
    <p>
      "In each, just one first move wins. A study replaces the {@at_stake} that's on the table."
    </p>
    <div class="choices">
      for study in Study.all {
        <button aria-label={study.title} on.click={begin(study)}>
          <strong>"{Int(study) + 1}. {study.title}"</strong>
          if @progress.value.solved.has(study) {
            <small class="solved">"Solved"</small>
          } else {
            <small>"{study.side.title} to win"</small>
          }
        </button>
      }
    </div>
    <footer><button on.click={on.close()}>"Close"</button></footer>
  </dialog.Dialog>
}
