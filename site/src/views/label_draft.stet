// The two ingredient lists, the weights behind them, and each allergen's sources.
import fields
import icons { Icon }
import extra/data_table { column }
import widgets/toasts
import ../place
import ../rules/bracketed { Piece, plain_text }
import ../rules/label { Label }
import ../rules/pantry { Allergen, list_allergens }
import ../rules/shares { percent_of }
import ../store
import ./tables
import ./trails { Trails }

pub view LabelDraft(drafted: Label) {
  if not drafted.unlisted.is_empty() { <UnlistedNote names={drafted.unlisted}/> }
  <div class="pair">
    <Sticker title="Bracketed list" pieces={drafted.bracketed_wording()} drafted={drafted}>
      "Each named stage is followed by its own ingredients, heaviest first."
    </Sticker>
    <Sticker title="Flattened list" pieces={drafted.flattened_wording()} drafted={drafted}>
      "Repeated ingredients are added together, and then sorted by weight."
    </Sticker>
    <Weights drafted={drafted}/>
    <AllergenSources allergens={drafted.allergens}/>
  </div>
  <p class="hint">
    "These are drafts, ordered by what's left in the pack. "
    "Check them against the rules of the market that you sell in."
  </p>
}

view UnlistedNote(names: [Text]) {
  <div class="alert warning unlisted" role="note">
    <p>
      "The recipe uses what's named here, but it isn't listed. Check whether it must be declared:"
    </p>
    <ul>
      for name in names {
        <li><b>{name}</b> " goes into {store.current.product.users_of(name).join(", ")}"</li>
      }
    </ul>
  </div>
}

action copy_text(text: Text) {
  queue if running

  if await Clipboard.write(text) {
    toasts.show("Copied.", kind: :success)
  } else {
    toasts.show("This browser wouldn't copy it.", kind: :error)
  }
}

fn allergens_under(printed: Str, drafted: Label) -> List<Allergen> {
  drafted.allergens_under(printed, store.current.pantry)
}

view Sticker(title: Str, pieces: [Piece], drafted: Label, children: view()) {
  live allergens = drafted.allergens
  live warning = if @allergens.is_empty() { "" } else { "Contains: {list_allergens(@allergens)}." }

  <section class="card stack">
    <header>
      <hgroup><h2>{title}</h2><p>children()</p></hgroup>
      <button
        class="small no-print"
        aria-label="Copy the {title.lower_ascii()}"
        on.click={copy_text("Ingredients: {plain_text(pieces)}.\n{@warning}".trim())}
      >
        <Icon name={icons.clipboard}/>"Copy"
      </button>
    </header>
    <div class="sticker">
      <h3>{store.current.name}</h3>
      <p class="ingredients">
        "Ingredients: "
        for i, piece in pieces key i {
          if piece.is_ingredient and not allergens_under(piece.text, drafted).is_empty() {
            <b>{piece.text}</b>
          } else {
            {piece.text}
          }
        }
        "."
      </p>
      if not @allergens.is_empty() { <p class="contains">{@warning}</p> }
    </div>
  </section>
}

data WeightRow { name: Text, allergens: Text, share: Text }
WeightRow is fields.Fields

fn weight_rows(drafted: Label) -> List<WeightRow> {
  total = drafted.flattened.sum(entry => entry.weight)
  drafted.flattened.map(entry => WeightRow {
    name: entry.name,
    allergens: list_allergens(allergens_under(entry.name, drafted)),
    share: share_text(entry.weight, total),
  })
}

fn share_text(weight: Int, total: Int) -> Text {
  if weight == 0 { return "trace" }

  percent = percent_of(weight, total)
  if percent == 0 { "under 0.01%" } else { "{percent}%" }
}

view Weights(drafted: Label) {
  live columns = [
    column("name", "Ingredient", sortable: false, cell_class: "wrap"),
    column("allergens", "Allergens", sortable: false, cell_class: "wrap"),
    column("share", "Share", sortable: false, numeric: true),
  ]
  live table = data_table.table(weight_rows(drafted), row => row.name, @columns, tables.every_row)

  <section class="card stack weights">
    <h2>"What's left in the pack"</h2>
    <data_table.Table table={@table} label="Ingredients by weight" cards={false} class="dense"/>
  </section>
}

view AllergenSources(allergens: [Allergen]) {
  <section class="card stack">
    <h2>"Where each allergen comes from"</h2>
    if allergens.is_empty() {
      <p class="empty">"No ingredient in this recipe has an allergen recorded."</p>
    }
    for allergen in allergens {
      <div class="allergen">
        <header>
          <h3>{allergen.label}</h3>
          <button
            class="link small no-print"
            aria-label="Show {allergen.label} on the map"
            on.click={place.trace(allergen)}
          >
            "Show on the map"
          </button>
        </header>
        <Trails allergen={allergen}/>
      </div>
    }
  </section>
}
