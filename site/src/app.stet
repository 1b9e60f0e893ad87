import icons { Icon }
import widgets/toasts
import widgets/tooltips
import ./store
import ./views/flow_map { FlowMap }
import ./views/plan_bar { PlanBar }
import ./views/words

view Page() {
  <div class="page">
    <Masthead/>
    <main class="stack">
      if store.is_unreadable {
        <p class="alert warning" role="alert">
          "The recipe that was saved in this browser couldn't be read, so this is the sample."
        </p>
      }
      match store.outcome {
        :found(findings) => {
          <PlanBar scaled={findings.batch}/>
          if findings.batch is :scaled(_, diagram) { <FlowMap diagram={diagram} traced={none}/> }
        }
        :stuck(problem) => <p role="alert">{words.of_problem(problem)}</p>
      }
    </main>
    <toasts.ToastList/>
    <tooltips.Tooltips/>
  </div>
}

view Masthead() {
  <header class="masthead no-print">
    <img src="/jar.svg" alt="" width="44" height="44"/>
    <hgroup>
      <h1>"Recipes Within Kimchi Recipes"</h1>
      <p>"Follow every gram from the cabbage truck to the label."</p>
    </hgroup>
    <div class="row end">
      <button
        class="ghost icon"
        aria-label="Undo"
        data-tip="Undo"
        disabled={not store.can_undo}
        on.click={store.undo_change()}
      >
        <Icon name={icons.undo_2}/>
      </button>
      <button
        class="ghost icon"
        aria-label="Redo"
        data-tip="Redo"
        disabled={not store.can_redo}
        on.click={store.redo_change()}
      >
        <Icon name={icons.redo_2}/>
      </button>
    </div>
  </header>
}
