import icons { Icon }
import widgets/tabs
import widgets/toasts
import widgets/tooltips
import ./place { Screen }
import ./store
import ./views/shelf { Shelf }
import ./views/batch_sheet { BatchSheet }
import ./views/label_draft { LabelDraft }
import ./views/overview { Overview }
import ./views/editor { Editor }
import ./views/problem { ProblemNotice }

view Page() {
  <div class="page">
    <Masthead/>
    <main class="stack">
      if store.is_unreadable {
        <p class="alert warning" role="alert">
          "The recipe that was saved in this browser couldn't be read, so this is the sample."
        </p>
      }
      <tabs.Tabs
        id="screens"
        class="no-print"
        aria-label="Screens"
        items={Screen.all}
        selected={place.screen}
        on.select={place.show(value)}
      >
        view label(screen) { {screen.title} }
      </tabs.Tabs>
      <tabs.Panel id="screens" class="stack"><CurrentScreen/></tabs.Panel>
    </main>
    <toasts.ToastList/>
    <tooltips.Tooltips/>
  </div>
}

view CurrentScreen() {
  match (place.screen, store.outcome) {
    (:recipe, _) => <Editor/>
    (:pantry, _) => <Shelf/>
    (_, :stuck(found)) => <section class="card stack">
      <h2>"A stage doesn't add up yet"</h2>
      <p>
        "There's no batch or label until it does, so that a wrong figure can't reach the floor."
      </p>
      <ProblemNotice problem={found}/>
    </section>
    (:overview, :found(findings)) => <Overview findings={findings}/>
    (:batch, :found(findings)) => <BatchSheet scaled={findings.batch}/>
    (:label, :found(findings)) => <LabelDraft drafted={findings.label}/>
  }
}

view Masthead() {
  <header class="masthead no-print">
    <img src="/jar.svg" alt="" width="44" height="44"/>
    <hgroup>
      <h1>"Recipes Within Kimchi Recipes"</h1>
      <p>"Follow every gram from the cabbage truck to the label."</p>
    </hgroup>
    <div class="row end">
      <button
        class="ghost icon"
        aria-label="Undo"
        data-tip="Undo"
        disabled={not store.can_undo}
        on.click={store.undo_change()}
      >
        <Icon name={icons.undo_2}/>
      </button>
      <button
        class="ghost icon"
        aria-label="Redo"
        data-tip="Redo"
        disabled={not store.can_redo}
        on.click={store.redo_change()}
      >
        <Icon name={icons.redo_2}/>
      </button>
    </div>
  </header>
}
