// The dialog that offers the grams of a line which bring the finished saltiness to an aim.
import widgets/dialog
import ../rules/correction { Answer, Spot, correct, starting_aim }
import ../rules/recipe { Line }
import ../rules/shares { Percent }
import ../store
import ./numbers
import ./words

pub view SaltCorrection(spot: Spot, line: Line, stage_name: Str, on.close) {
  var aim: Percent? = starting_aim(store.current.least_salt, store.current.most_salt)
  live answer: Answer? =
    @aim.map(it => correct(store.current.product, spot, it, store.current.pantry))

  fn accept() {
    some(:offer(_, corrected)) = @answer else return
    store.change(it => it.product = corrected)
    on.close()
  }

  // There's no form, so that Enter can't accept an offer before it has been read.
  <dialog.Dialog aria-label="Correct the salt" on.close={on.close()}>
    <div class="stack">
      <hgroup>
        <h2>"Correct the salt"</h2>
        <p>"With {line.name()} in {stage_name}"</p>
      </hgroup>
      <label>
        "Aim for the finished saltiness, %"
        <input autofocus inputmode="decimal" data-takes={numbers.takes_percent} value={edit @aim}/>
      </label>
      <p
        class="alert answer"
        class.warning={@answer is not some(:offer(_, _) | :already_shown)}
        role="status"
      >
        if (@aim, @answer) is (some(aim), some(answer)) {
          {words.of_correction(answer, line, aim)}
        } else {
          {numbers.takes_percent}
        }
      </p>
      <footer class="row">
        <button class="end" on.click={on.close()}>"Cancel"</button>
        <button class="primary" disabled={@answer is not some(:offer(_, _))} on.click={accept()}>
          "Accept"
        </button>
      </footer>
    </div>
  </dialog.Dialog>
}
