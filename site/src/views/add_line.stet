// The controls that add an ingredient or a stage to a stage.
import icons { Icon }
import text_search
import widgets/combobox
import ../place
import ../rules/book { Book }
import ../rules/names { matching_key, ordering_key, tidy }
import ../rules/nesting
import ../rules/recipe { Line, Source, Stage }
import ../store
import ./ingredient_form { IngredientForm }

type Choice = in_pantry(name: Text) | stage_copy(id: Int, name: Text) | new_ingredient(name: Text)

// The likeliest match has to come first, since that's the one that Enter picks.
fn rank(name: Str, typed: Str) -> Int {
  if ordering_key(name) == ordering_key(typed) { return 0 }
  if matching_key(name) == matching_key(typed) { return 1 }
  if ordering_key(name).starts_with(ordering_key(typed)) { 2 } else { 3 }
}

fn choices_for(book: Book, typed: Str) -> List<Choice> {
  key = matching_key(typed)
  names = book.pantry
    .map(it => it.name)
    .filter(name => text_search.contains(name, typed) or matching_key(name) == key)
    .sorted_by(name => rank(name, typed))
  var choices = names.map(name => Choice.in_pantry(name))
  for stage in book.product.stages() {
    if stage.id != book.product.id and text_search.contains(stage.name, typed) {
      choices.push(:stage_copy(stage.id, stage.name))
    }
  }

  is_in_pantry = names.any(name => matching_key(name) == key)
  if not typed.is_empty() and not is_in_pantry { choices.push(:new_ingredient(typed)) }

  choices
}

pub view AddLine(stage_id: Int) {
  var typed = ""
  var new_name: Text? = none

  fn add(take source: Source) -> ignorable Bool {
    (@typed, @new_name) = ("", none)
    line = Line { source, grams: nesting.starting_grams }
    store.change_stage(stage_id, it => it.lines.push(line))
  }

  fn add_and_weigh(take source: Source) {
    if add(source) { place.type_over("grams-{place.stage.lines.size - 1}") }
  }

  fn pick(choice: Choice) {
    product = copy store.current.product
    match choice {
      :in_pantry(name) => add_and_weigh(:ingredient(name))
      :new_ingredient(name) => @new_name = name
      :stage_copy(id, _) => {
        original = nesting.find(product, id) else return
        add_and_weigh(:stage(nesting.duplicate(product, original)))
      }
    }
  }

  fn nest_new_stage() {
    id = nesting.unused_id(store.current.product)
    if add(:stage(Stage { id, name: "New stage" })) { place.name_stage(id) }
  }

  <div class="row add-line">
    <combobox.Combobox
      aria-label="Add an ingredient or a stage"
      placeholder="Add an ingredient, or copy a stage…"
      mode={:auto_highlight}
      text={@typed}
      options={choices_for(store.current, tidy(@typed))}
      on.input={@typed = value}
      on.pick={pick(value)}
    >
      view row(choice) {
        match choice {
          :in_pantry(name) => "{name}"
          :stage_copy(_, name) => "A copy of the stage {name}"
          :new_ingredient(name) => "Add “{name}” to the pantry…"
        }
      }
    </combobox.Combobox>
    <button on.click={nest_new_stage()}><Icon name={icons.layers}/>"Nest a new stage"</button>
  </div>
  if @new_name is some(name) {
    <IngredientForm
      original={none}
      suggested_name={name}
      on.save={add_and_weigh(:ingredient(value))}
      on.close={@new_name = none}
    />
  }
}
