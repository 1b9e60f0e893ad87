// Saves that can't be read. The tests of ordinary saving, and of two tabs, are in app.tests.
import test_tabs { BrowserTab, css, open_tab, wait }
import ./views/steps { click_each, enter, put_save, save_key, saved_text }

with test_tabs

fn click_in_notice(tab: BrowserTab, number: Int, button: Str) {
  tab.click(css(".unread:nth-child({number}) button", text: button))
}

// What each of the page's notices gives as its download.
fn offered(tab: BrowserTab) -> List<Text> {
  count = tab.count(css(".unread"))
  for number in 1..=count { click_in_notice(tab, number, "Download it") }
  if count > 0 { wait(1.2s) }  // A browser only starts ten downloads in that time.
  tab.downloads().last_items(count).map(it => it.text())
}

test "the page says so when what's saved can't be read" {
  tab = open_tab("/")
  put_save(tab, "\{")
  tab.reload()
  expect tab.has_text(css(".alert"), "couldn't be read, so this is the sample")
}

test "a save that can't be read is offered through edits and reloads, until it's discarded" {
  tab = open_tab("/")
  put_save(tab, "\{")
  tab.reload()
  tab.click("Download it")
  enter(tab, "Packs", "30")
  tab.reload()
  expect tab.has_text(css(".alert"), "couldn't be read")
  expect not tab.has_text(css(".alert"), "sample")
  click_each(tab, ["Discard it", "Cancel", "Download it"])
  expect tab.downloads().map(it => it.text()) == ["\{", "\{"]

  click_each(tab, ["Discard it", "Discard"])
  tab.reload()
  expect tab.count(css(".alert")) == 0 and tab.value("Packs") == "30"
}

type Deed = change | reload | spoil | spoil_unheard | fill_storage | decline | discard

test "whatever happens next, every tab offers each unreadable save until it's discarded" {
  set_time_limit(3m)
  var waiting: List<Text> = ["\u{feff} 김치\r\n"]
  (tab, other) = (open_tab("/"), open_tab("/"))
  for either in [tab, other] { either.set_frame_rate(1) }  // This makes the waits cheap.
  put_save(tab, waiting[0])
  for turn, deed in [each(Deed.all), each(Deed.all), Deed.change, Deed.reload] {
    match deed {
      :change => enter(tab, "Packs", "{30 + turn}")
      :reload => tab.reload()
      :spoil | :spoil_unheard => {
        // Nothing can be done for a save that another writer replaces, so that one is left alone.
        if waiting.has(saved_text(tab) else "none") { continue }
        waiting.push("\{".repeat(turn))
        put_save(tab, "\{".repeat(turn), is_heard: deed == :spoil)
        if deed == :spoil_unheard {
          enter(tab, "Packs", "{30 + turn}")
          other.hide()
          other.show()
        }
      }
      :fill_storage => tab.set_storage_full(true)
      :decline | :discard => {
        first = offered(tab).first() else continue
        packs = tab.value("Packs")
        click_in_notice(tab, 1, "Discard it")
        tab.click(if deed == :discard { "Discard" } else { "Cancel" })
        if deed == :discard { waiting.retain(it => it != first) }
        expect tab.value("Packs") == packs
      }
    }

    for either in [tab, other] { expect offered(either).sorted() == waiting.sorted() }
  }
}

test "saves that an earlier version of the page set aside are offered too" {
  tab = open_tab("/")
  keys: List<Text> = ["{save_key}.unread", "{save_key}.unread.2"]
  for key in keys { tab.store(:local, key, "From {key}") }
  tab.reload()
  expect offered(tab) == keys.map(key => "From {key}")
  expect not tab.has_text(css("main"), "sample")
}

test "a dozen unreadable saves are all kept" {
  tab = open_tab("/")
  texts = List.filled_by(12, number => "\{{number}")
  for at, text in texts {
    put_save(tab, text)
    enter(tab, "Packs", "{30 + at}")
  }

  expect offered(tab).sorted() == texts.sorted()
}

test "a discard spares whatever another tab has saved while it was asking" {
  (tab, other) = (open_tab("/"), open_tab("/"))
  put_save(tab, "first")
  tab.click("Discard it")
  enter(other, "Packs", "30")
  put_save(tab, "second")
  tab.click("Discard")
  expect offered(tab) == ["second"] and tab.value("Packs") == "30"
  expect not tab.has_text(css("main"), "sample")

  click_each(tab, ["Discard it", "Discard"])
  other.reload()
  expect offered(other) == [] and other.value("Packs") == "30"
}
