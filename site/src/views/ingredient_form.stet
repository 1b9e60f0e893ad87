// The dialog that adds an ingredient to the pantry, or edits one.
import widgets/dialog
import ../rules/names { tidy, tidy_or_none }
import ../rules/pantry { Allergen, Ingredient }
import ../rules/shares { Percent }
import ../store
import ./numbers

// `original` is none for a new ingredient. `on.save` is given the name that was saved.
pub view IngredientForm(original: Ingredient?, suggested_name: Str = "", on.save: Text, on.close) {
  var name: Text = original?.name else suggested_name
  var label_name: Text = original?.label_name else ""
  var water: Percent? = original?.water
  var salt: Percent? = original?.salt
  var ticked: List<Bool> =
    Allergen.all.map(it => original is some(saved) and saved.allergens.has(it))
  var refusal: Text? = none
  live title = if original is none { "New ingredient" } else { "Edit ingredient" }

  // Returns why it can't be saved, if it can't.
  fn save() -> Text? {
    // Saving over another tab's edit could drop an allergen that it had just added.
    if original is some(opened) and not store.current.pantry.has(opened) {
      return "{opened.name} was changed in another tab. Cancel, and open it again."
    }

    (some(wet), some(salty)) =
      (@water, @salt) else return "Enter its water and its salt, even if they're 0."
    if wet + salty > 100 { return "Water and salt can't add up to more than 100%." }

    allergens = Allergen.all.filter(it => @ticked[Int(it)])
    ingredient = Ingredient {
      name: tidy(@name),
      label_name: tidy_or_none(@label_name),
      water: wet,
      salt: salty,
      allergens,
    }

    store.try_change(it => it.save_ingredient(ingredient, original?.name))
  }

  fn submit() {
    @refusal = save()
    if @refusal is none { on.save(tidy(@name)) }
  }

  <dialog.AlertDialog aria-label={@title} on.close={on.close()}>
    <form on.submit={submit()}>
      <h2>{@title}</h2>
      <label>"Name" <input autofocus value={edit @name}/></label>
      <label>
        "Label name"
        <input
          placeholder="The same as its name"
          aria-describedby="label-name-hint"
          value={edit @label_name}
        />
      </label>
      <p id="label-name-hint" class="hint">
        "What the pack calls it. Ingredients with the same label name are added together."
      </p>
      <div class="makeup">
        <PercentField label="Water, %" percent={edit @water} on.refuse={@refusal = value}/>
        <PercentField label="Salt, %" percent={edit @salt} on.refuse={@refusal = value}/>
      </div>
      <fieldset>
        <legend>"Allergens"</legend>
        <div class="checklist">
          for allergen in Allergen.all {
            <label>
              <input type="checkbox" checked={edit @ticked[Int(allergen)]}/>{allergen.label}
            </label>
          }
        </div>
      </fieldset>
      if @refusal is some(reason) { <p class="alert danger" role="alert">{reason}</p> }
      <footer>
        <button type="button" on.click={on.close()}>"Cancel"</button>
        <button class="primary">"Save"</button>
      </footer>
    </form>
  </dialog.AlertDialog>
}

// An entry that doesn't fit stops the form. The reason goes with the form's other refusals, in
// place of the browser's bubble.
view PercentField(label: Str, edit percent: Percent?, on.refuse: Text) {
  <label>
    {label}
    <input
      inputmode="decimal"
      value={edit @percent}
      on.invalid.prevent={on.refuse("{label}: {numbers.takes_percent}")}
    />
  </label>
}
