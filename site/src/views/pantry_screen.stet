// The pantry screen.
import fields
import icons { Icon }
import extra/data_table { column }
import ../rules/pantry { Ingredient, ingredient_named, list_allergens }
import ../rules/shares { Percent }
import ../store
import ./ingredient_form { IngredientForm }

data Row {
  name: Text,
  label_name: Text,
  water: Percent,
  salt: Percent,
  allergens: Text,
  used_in: Text,
}

Row is fields.Fields

type Form = closed | open(original: Ingredient?)

var form = Form.closed

fn row_for(ingredient: Ingredient) -> Row {
  Row {
    name: ingredient.name,
    label_name: ingredient.label_name else "",
    water: ingredient.water,
    salt: ingredient.salt,
    allergens: list_allergens(ingredient.allergens),
    used_in: store.current.product.users_of(ingredient.name).join(", "),
  }
}

pub view PantryScreen() {
  live columns = [
    column("name", "Ingredient", cell_class: "wrap"),
    column("label_name", "Label name", cell_class: "wrap"),
    column("water", "Water", width: 88),
    column("salt", "Salt", width: 88),
    column("allergens", "Allergens", cell_class: "wrap"),
    column("used_in", "Used in", cell_class: "wrap"),
    data_table.actions_column("Actions", width: 88),
  ]
  live table = data_table.table(
    store.current.pantry.map(row_for),
    row => row.name,
    @columns,
    default_sort: "name",
    is_paged: false,
  )

  <section class="card stack">
    <header class="row">
      <hgroup>
        <h2>"Pantry"</h2>
        <p>
          "What the plant buys in. Take the figures and the allergens from each supplier's sheet."
        </p>
      </hgroup>
      <div class="row end">
        <data_table.Search table={@table} label="Search the pantry"/>
        <button class="primary" on.click={@form = :open(none)}>
          <Icon name={icons.plus}/>"Add an ingredient"
        </button>
      </div>
    </header>
    <data_table.Table table={@table} label="Ingredients" empty="The pantry is empty." class="dense">
      view cell(row, field) {
        match field {
          "water" => "{row.water}%"
          "salt" => "{row.salt}%"
          "allergens" => if not row.allergens.is_empty() {
            <span class="badge warning">{row.allergens}</span>
          }
          "actions" => <Buttons row={row}/>
          else => "{@table.cell_text(row, field)}"
        }
      }
    </data_table.Table>
  </section>
  if @form is :open(original) {
    <IngredientForm original={original} on.save={@form = :closed} on.close={@form = :closed}/>
  }
}

view Buttons(row: Row) {
  // The next row slides under the pointer, so a double click would otherwise delete that too.
  fn delete(click_count: Int) {
    if click_count <= 1 {
      store.change(book => book.pantry.retain(it => it.name != row.name))
    }
  }

  <span class="row-buttons">
    <button
      class="ghost icon small"
      aria-label="Edit {row.name}"
      on.click={@form = :open(ingredient_named(store.current.pantry, row.name))}
    >
      <Icon name={icons.pencil}/>
    </button>
    <button
      class="ghost icon small"
      aria-label="Delete {row.name}"
      on.click={delete(event.click_count)}
    >
      <Icon name={icons.trash}/>
    </button>
  </span>
}
