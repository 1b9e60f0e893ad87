// The book that's open. Every edit goes through `change`, which checks it, saves it and lets it be
// undone.
import storage
import extra/undo
import widgets/toasts
import ./rules/book { Book }
import ./rules/book_file { from_text, to_text }
import ./rules/findings
import ./rules/nesting
import ./rules/recipe { Stage }
import ./views/words

const book_key = "kimchi-book"
const missed_a_save = "The recipe was changed in another tab. Check it, and try again."

var history = undo.History<Book>.new(max_steps: 200)

// Another tab's change clears the history, or Undo would erase that tab's work.
live saved = storage.slot(
  book_key,
  Book.sample(),
  from_text: from_text,
  to_text: to_text,
  on.outside_change: @history.clear(),
)

pub live current = @saved.value
pub live outcome = findings.work_out(@current)
pub live is_sample_standing_in = @saved.is_unreadable and @current == Book.sample()
pub live can_undo = @history.can_undo()
pub live can_redo = @history.can_redo()

// The text of each save that couldn't be read. If the slot still holds one, that comes first.
pub var unread: List<Text> = []

live other_tabs = storage.watch(book_key, on.outside_change: read_again())

// A tab isn't told of another's saves while it's frozen, or in the back/forward cache.
task catch_up_on_waking {
  loop {
    read_again()
    await Window.wait_for(["visibilitychange", "pageshow"])
  }
}

fn read_again() {
  @saved.read_again()
  @unread.clear()
  for text in unread_keys().filter_map(key => Storage.get(:local, key)) {
    _ = @unread.push_unique(text)
  }
}

// Before the slot saves over text that it can't read, it copies that to a key of its own, which is
// "kimchi-book.unread", or else that with a number.
fn unread_keys() -> List<Text> {
  Storage.keys(:local).filter(
    key => key.starts_with("{book_key}.unread") or (key == book_key and @saved.is_unreadable)
  )
}

// It goes by the text, since another tab may have moved or replaced that since it was shown.
pub fn discard_unread(text: Str) {
  read_again()
  shown = copy @current
  for key in unread_keys() {
    if Storage.get(:local, key) != text { continue }

    _ = Storage.set(:local, key, none)

    // An empty slot would fall back to the sample, and lose any recipe that this tab has open.
    if key == book_key { @saved.set(shown) }
  }

  read_again()
}

// Returns true if this tab had missed a save, so that the person was looking at an older book.
fn catch_up() -> Bool {
  shown = copy @current
  read_again()
  @current != shown
}

fn save(next: Book) {
  if next != @current {
    @history.record(@current)
    @saved.set(next)
  }
}

// Returns why the change wasn't made, if it wasn't.
pub fn try_change(make_change: fn(edit Book)) -> Text? {
  if catch_up() { return missed_a_save }

  var changed = copy @current
  make_change(edit changed)
  if changed.flaw_since(@current) is some(flaw) { return words.of_flaw(flaw) }

  save(changed)
  none
}

// The same, for a control that has nowhere of its own to say why it was refused.
pub fn change(make_change: fn(edit Book)) -> ignorable Bool {
  refusal = try_change(make_change) else return true
  toasts.show(refusal, kind: :error)
  false
}

pub fn change_stage(id: Int, make_change: fn(edit Stage)) -> ignorable Bool {
  change(it => nesting.change_stage(edit it.product, id, make_change))
}

// Another book isn't an edit of this one, so it's taken as it is. Returns false if it wasn't taken.
pub fn open(next: Book) -> Bool {
  require next.flaw() is none

  if catch_up() {
    toasts.show(missed_a_save, kind: :error)
    return false
  }

  save(next)
  true
}

pub fn undo_change() {
  if catch_up() { return }

  var earlier = copy @current
  if @history.undo(edit earlier) { @saved.set(earlier) }
}

pub fn redo_change() {
  if catch_up() { return }

  var later = copy @current
  if @history.redo(edit later) { @saved.set(later) }
}
