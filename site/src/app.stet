import browser
import widgets/dialog
import widgets/shortcuts { Command }
import widgets/tabs
import widgets/toasts
import widgets/tooltips
import ./place { Screen }
import ./store
import ./views/batch_sheet { BatchSheet }
import ./views/editor { Editor }
import ./views/label_draft { LabelDraft }
import ./views/masthead { Masthead }
import ./views/numbers
import ./views/overview { Overview }
import ./views/pantry_screen { PantryScreen }
import ./views/problem { ProblemNotice }
import ./views/unread_saves { UnreadSaves }

claim before store.discard_unread(_) { dialog.confirm returned true }

type Shortcut = undo | redo

const commands: List<Command<Shortcut>> = [
  Command { id: Shortcut.undo, label: "Undo", keys: "mod+z" },
  Command { id: Shortcut.redo, label: "Redo", keys: "mod+shift+z" },
]

// A field saves its entry when it loses the focus, which a reload or a closing tab doesn't take.
task save_the_last_entry {
  loop {
    await Window.wait_for(["beforeunload", "pagehide"])
    if document.active_element is some(field) { field.blur() }
  }
}

view Page() {
  var listener = shortcuts.Listener()

  fn press(key: KeyEvent) {
    shortcut = @listener.press(key, commands) else return
    match shortcut {
      :undo => store.undo_change()
      :redo => store.redo_change()
    }
  }

  <div
    class="page"
    on.keydown={press(event)}
    on.change={numbers.explain_refusal(browser.event_of(event.handle))}
  >
    <Masthead/>
    <main class="stack">
      <UnreadSaves/>
      <tabs.Tabs
        id="screens"
        class="no-print"
        aria-label="Screens"
        items={Screen.all}
        selected={place.screen}
        on.select={place.show(value)}
      >
        view label(screen) { {screen.title} }
      </tabs.Tabs>
      <tabs.Panel id="screens" class="stack"><CurrentScreen/></tabs.Panel>
    </main>
    <dialog.ConfirmDialog/>
    <toasts.ToastList/>
    <tooltips.Tooltips/>
  </div>
}

view CurrentScreen() {
  match (place.screen, store.outcome) {
    (:recipe, _) => <Editor/>
    (:pantry, _) => <PantryScreen/>
    (_, :stuck(found)) => <section class="card stack">
      <h2>"A stage doesn't add up yet"</h2>
      <p>
        "There's no batch or label until it does, so that a wrong figure can't reach the floor."
      </p>
      <ProblemNotice problem={found}/>
    </section>
    (:overview, :found(findings)) => <Overview findings={findings}/>
    (:batch, :found(findings)) => <BatchSheet scaled={findings.batch}/>
    (:label, :found(findings)) => <LabelDraft drafted={findings.label}/>
  }
}
