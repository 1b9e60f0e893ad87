// The fields that size the batch, its totals and its warning.
import ../rules/batch { Batch }
import ../rules/findings { Scaled }
import ../rules/plan { Basis }
import ../rules/sheet
import ../store
import ./numbers
import ./words { kilograms }

live wanted = store.current.plan

pub view PlanBar(scaled: Scaled) {
  <section class="card plan" aria-label="Batch size">
    <div class="fields no-print">
      <div class="segmented" role="group" aria-label="Scale to">
        <BasisButton basis={:order} label="For an order"/>
        <BasisButton basis={:delivery} label="From a delivery"/>
      </div>
      match @wanted.basis {
        :order => <label>
          "Packs"
          <input
            inputmode="numeric"
            data-takes={numbers.takes_count}
            value={@wanted.packs}
            on.change={store.change(it => it.plan.packs = value)}
          />
        </label>
        :delivery => <DeliveryFields/>
      }
      <label>
        "Grams a pack"
        <input
          inputmode="numeric"
          data-takes={numbers.takes_count}
          value={@wanted.pack_grams}
          on.change={store.change(it => it.plan.pack_grams = value)}
        />
      </label>
    </div>
    match scaled {
      :scaled(production) => <Totals made={production.batch}/>
      :snagged(snag) => <p class="alert warning" role="alert">{words.of_snag(snag)}</p>
    }
  </section>
  if scaled is :scaled(production) { <SmallBatchWarning made={production.batch}/> }
}

view SmallBatchWarning(made: Batch) {
  live lines = sheet.unweighed(made)

  if not @lines.is_empty() {
    <div class="alert warning unweighed" role="alert">
      <p>"This batch is too small to weigh what's listed here, which rounds to nothing:"</p>
      <ul>
        for i, it in @lines key i { <li>"{it.line} in {it.stage}"</li> }
      </ul>
    </div>
  }
}

view BasisButton(basis: Basis, label: Str) {
  <button
    aria-pressed={@wanted.basis == basis}
    on.click={store.change(it => it.plan.basis = basis)}
  >
    {label}
  </button>
}

view DeliveryFields() {
  live choices = store.current.pantry
    .map(ingredient => ingredient.name)
    .filter(name => name == @wanted.ingredient or store.current.product.uses(name))

  <label>
    "Ingredient delivered"
    <select value={@wanted.ingredient} on.change={store.change(it => it.plan.ingredient = value)}>
      for name in @choices { <option value={name}>{name}</option> }
    </select>
  </label>
  <label>
    "Kilograms"
    <input
      inputmode="decimal"
      data-takes={numbers.takes_weight}
      value={@wanted.delivered}
      on.change={store.change(it => it.plan.delivered = value)}
    />
  </label>
}

view Totals(made: Batch) {
  <dl class="totals">
    <div>
      <dt>"Going in"</dt>
      <dd>{kilograms(made.bought().sum(input => input.grams))}</dd>
      <dd class="note">{ingredient_note(made)}</dd>
    </div>
    <div data-sign="=">
      <dt>"Finished"</dt>
      <dd class="finished">{kilograms(made.finished)}</dd>
      <dd class="note">{packs_note(made.finished)}</dd>
    </div>
    <div data-sign="+">
      <dt>"Discarded"</dt>
      <dd>{kilograms(made.discarded())}</dd>
      <dd class="note">"Drained, steamed or trimmed"</dd>
    </div>
  </dl>
}

fn ingredient_note(made: Batch) -> Text {
  needed = made.need(@wanted.ingredient)
  if needed == 0 { "" } else { "{@wanted.ingredient}: {kilograms(needed)}" }
}

fn packs_note(finished: Int) -> Text {
  packs =
    "{(finished / @wanted.pack_grams).with_noun("pack")} of {@wanted.pack_grams.with_commas()} g"
  spare = finished % @wanted.pack_grams
  if spare == 0 { packs } else { "{packs}, {spare.with_commas()} g over" }
}
