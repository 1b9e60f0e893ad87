// The page's title, and the buttons that act on the whole book.
import browser
import icons { Icon }
import uploads
import widgets/dialog
import widgets/menus { Menu, MenuItem }
import widgets/toasts
import ../place
import ../rules/book { Book, starting_name }
import ../rules/book_file { BadFile, parse, to_text }
import ../rules/lost_allergens { allergens_lost }
import ../rules/recipe { Stage }
import ../store
import ./words

fn download() {
  Files.download(File([to_text(store.current)], "{store.current.name}.json"))
}

action open_file(file: File) {
  queue if running

  text = await Files.read_text(file) else return refuse(:damaged)
  opened = parse(text) catch fault { return refuse(fault) }
  replace_book(opened)
}

fn refuse(fault: BadFile) { toasts.show(words.of_bad_file(fault), kind: :error) }

// Undo doesn't outlast a reload, so this asks before someone's own work is replaced.
fn may_replace(warning: Text = "") -> Bool {
  if store.current == Book.sample() { return true }

  question = "Replace {store.current.name}?"
  advice =
    "This browser keeps one recipe at a time. Download this one first if you want to keep it."
  detail = "{advice}\n\n{warning}".trim()
  await dialog.confirm(question, detail: detail, accept: "Replace", is_destructive: true)
}

action replace_book(next: Book) {
  queue if running

  // It asks again if another tab changes what would be lost while the question is open.
  loop {
    losses = allergens_lost(store.current.pantry, next.pantry)
    if not await may_replace(warning: words.of_new_pantry(losses)) { return }
    if losses == allergens_lost(store.current.pantry, next.pantry) { break }
  }

  if store.open(next) {
    place.open_stage(next.product.id)
    if not next.product.lines.is_empty() { place.show(:overview) }
  }
}

action start_empty_recipe() {
  queue if running

  empty = Stage { id: 1, name: starting_name }
  if await may_replace() and store.change(it => (it.name, it.product) = (starting_name, empty)) {
    place.open_stage(empty.id)
  }
}

pub view Masthead() {
  <header class="masthead no-print">
    <img src="/jar.svg" alt="" width="44" height="44"/>
    <hgroup>
      <h1>"Recipes Within Kimchi Recipes"</h1>
      <p>"Follow every gram from the cabbage truck to the label."</p>
    </hgroup>
    <div class="row end">
      <button
        class="ghost icon"
        aria-label="Undo"
        data-tip="Undo"
        disabled={not store.can_undo}
        on.click={store.undo_change()}
      >
        <Icon name={icons.undo_2}/>
      </button>
      <button
        class="ghost icon"
        aria-label="Redo"
        data-tip="Redo"
        disabled={not store.can_redo}
        on.click={store.redo_change()}
      >
        <Icon name={icons.redo_2}/>
      </button>
      <uploads.FileButton
        class="ghost"
        accept=".json"
        multiple={false}
        on.files={for file in value { open_file(file) }}
      >
        <Icon name={icons.folder_open}/>"Open"
      </uploads.FileButton>
      <button class="ghost" on.click={download()}><Icon name={icons.download}/>"Download"</button>
      <NewMenu/>
    </div>
  </header>
}

view NewMenu() {
  <Menu class="ghost">
    view label() { <Icon name={icons.file_plus}/>"New" }
    <MenuItem on.click={start_empty_recipe()}>"An empty recipe, with this pantry"</MenuItem>
    <MenuItem on.click={replace_book(Book.sample())}>"The sample, with its own pantry"</MenuItem>
  </Menu>
}
