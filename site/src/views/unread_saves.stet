// A notice for each save that couldn't be read, from which it can be downloaded or discarded.
import browser
import widgets/dialog
import ../store

action ask_to_discard(text: Text) {
  skip if running

  question = "Discard the recipe that couldn't be read?"
  detail = "This can't be undone. Download it first if you might want it."
  if await dialog.confirm(question, detail: detail, accept: "Discard", is_destructive: true) {
    store.discard_unread(text)
  }
}

pub view UnreadSaves() {
  for at, text in store.unread key text {
    is_standing_in = at == 0 and store.is_sample_standing_in
    <div class="alert warning row unread" class.no-print={not is_standing_in}>
      <span role="alert">
        if is_standing_in {
          "The recipe that was saved in this browser couldn't be read, so this is the sample."
        } else {
          "A recipe that was saved in this browser couldn't be read. It's kept until you discard it."
        }
      </span>
      <button
        class="small no-print"
        on.click={Files.download(File([text], "Unreadable recipe.txt"))}
      >
        "Download it"
      </button>
      <button class="small no-print" on.click={ask_to_discard(text)}>"Discard it"</button>
    </div>
  }
}
