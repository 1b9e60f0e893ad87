// The recipe screen: the tree of stages, and the one that's being edited.
import extra/tree_view
import extra/tree_view/movable
import extra/viewers/trees
import widgets/toasts
import ../place
import ../rules/names { tidy }
import ../rules/nesting
import ../rules/recipe { Stage }
import ../store
import ./add_line { AddLine }
import ./exchanges { Exchanges }
import ./lines { Lines }
import ./measurements { Measurements }
import ./salt { SaltGauge }
import ./stage_menu { StageMenu }
import ./trial { TrialBalance }

live product = store.current.product

pub view Editor() {
  <div class="editor">
    <div class="stack beside">
      <label class="card">
        "Product name"
        <input value={store.current.name} on.change={store.change(it => it.name = tidy(value))}/>
      </label>
      <StageTree/>
      <section class="card stack">
        match store.outcome {
          :found(findings) => <SaltGauge salt={findings.salt}/>
          :stuck(problem) => {
            <h2>"Finished saltiness"</h2>
            <p class="hint">"It can be estimated once {problem.stage_name} adds up."</p>
          }
        }
      </section>
    </div>
    <StageForm key={place.stage.id} stage={place.stage}/>
  </div>
}

fn item_for(stage: Stage) -> trees.Item {
  trees.Item {
    id: "{stage.id}",
    label: stage.name,
    children: stage.children().map(item_for),
    starts_open: true,
  }
}

fn id_of(item: Str) -> Int { item.to_int() else panic("an item's id is its stage's") }

fn move_stage(move: movable.Move) {
  into = move.parent else return toasts.show("Every stage has to go into {@product.name}.")
  store.change(
    it => _ = nesting.move(edit it.product, id_of(move.id), id_of(into), move.before.map(id_of))
  )
}

view StageTree() {
  live outline = trees.from_items([item_for(@product)])
  live tree = tree_view.tree(
    @outline,
    selected: "{place.stage.id}",
    selects_branches: true,
    on.select: place.open_stage(id_of(value)),
  )

  <section class="card stack">
    <h2>"Stages"</h2>
    <movable.Movable tree={@tree} label="Stages" into_leaves on.move={move_stage(value)}/>
    <p class="hint">"Drag one stage into another to nest it there."</p>
  </section>
}

view StageForm(stage: Stage) {
  <section class="card stack stage-form">
    <header>
      <input
        id="stage-name"
        class="title"
        aria-label="Stage name"
        value={stage.name}
        on.change={store.change_stage(stage.id, it => it.name = tidy(value))}
      />
      <StageMenu stage={stage}/>
    </header>
    <Destination stage={stage}/>
    <textarea
      aria-label="Method"
      placeholder="How it's made"
      rows="1"
      value={stage.method}
      on.change={store.change_stage(stage.id, it => it.method = value)}
    ></textarea>
    <h3>"What goes into a trial"</h3>
    <p class="hint">
      "A trial can be any size. Food stays in. "
      "A bath, such as brine or a bag of kelp, is taken out again."
    </p>
    <Lines stage={stage}/>
    <AddLine stage_id={stage.id}/>
    <h3>"What the food gains or loses"</h3>
    <p class="hint">"A gain comes out of the bath. A loss is drained, rinsed or boiled away."</p>
    <Measurements stage={stage}/>
    <Exchanges stage={stage}/>
    <h3>"How it balances"</h3>
    <TrialBalance stage={stage}/>
  </section>
}

view Destination(stage: Stage) {
  <div class="row">
    if nesting.parent_of(@product, stage.id) is some(parent) {
      <button class="link" on.click={place.open_stage(parent.id)}>"Goes into {parent.name}"</button>
      <label class="end">
        <input
          type="checkbox"
          role="switch"
          checked={stage.is_named}
          on.change={store.change_stage(stage.id, it => it.is_named = checked)}
        />
        "Name it in the bracketed list"
      </label>
    } else {
      <span class="badge primary">"Finished product"</span>
    }
  </div>
}
