import ../place
import ../rules/balance { Problem }
import ./words

// Says why a trial is impossible, and offers the way to it.
pub view ProblemNotice(problem: Problem) {
  <div class="alert warning row">
    <span role="alert">{words.of_problem(problem)}</span>
    if place.screen != :recipe or place.stage.id != problem.stage_id {
      <button class="small" on.click={place.open_stage(problem.stage_id)}>
        "Go to that stage"
      </button>
    }
  </div>
}
