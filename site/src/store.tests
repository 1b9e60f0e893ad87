import test_tabs { BrowserTab, css, open_tab, wait }
import ./views/steps { enter }

with test_tabs

fn click_in_notice(tab: BrowserTab, number: Int, button: Str) {
  tab.click(css(".unread:nth-child({number}) button", text: button))
}

// What each of the page's notices gives as its download.
fn offered(tab: BrowserTab) -> List<Text> {
  count = tab.count(css(".unread"))
  for number in 1..=count { click_in_notice(tab, number, "Download it") }
  if count > 0 { wait(1.2s) }  // A browser only starts ten downloads in that time.
  tab.downloads().last_items(count).map(it => it.text())
}

type Deed = change | reload | spoil | spoil_unheard | fill_storage | decline | discard

test "whatever happens next, every tab offers each unreadable save until it's discarded" {
  set_time_limit(3m)
  var waiting: List<Text> = ["\u{feff} 김치\r\n"]
  (tab, other) = (open_tab("/"), open_tab("/"))
  for either in [tab, other] { either.set_frame_rate(1) }  // This makes the waits cheap.
  tab.store(:local, "kimchi-book", waiting[0])
  for turn, deed in [each(Deed.all), each(Deed.all), Deed.change, Deed.reload] {
    match deed {
      :change => enter(tab, "Packs", "{30 + turn}")
      :reload => tab.reload()
      :spoil | :spoil_unheard => {
        // Nothing can be done for a save that another writer replaces, so that one is left alone.
        if waiting.has(tab.stored(:local, "kimchi-book") else "none") { continue }
        waiting.push("\{".repeat(turn))
        tab.store(:local, "kimchi-book", "\{".repeat(turn), is_heard: deed == :spoil)
        if deed == :spoil_unheard {
          enter(tab, "Packs", "{30 + turn}")
          other.hide()
          other.show()
        }
      }
      :fill_storage => tab.set_storage_full(true)
      :decline | :discard => {
        first = offered(tab).first() else continue
        packs = tab.value("Packs")
        click_in_notice(tab, 1, "Discard it")
        tab.click(if deed == :discard { "Discard" } else { "Cancel" })
        if deed == :discard { waiting.retain(it => it != first) }
        expect tab.value("Packs") == packs
      }
    }

    for either in [tab, other] { expect offered(either).sorted() == waiting.sorted() }
  }
}

test "saves that an earlier version of the page set aside are offered too" {
  tab = open_tab("/")
  for key in ["kimchi-book.unread", "kimchi-book.unread.2"] { tab.store(:local, key, "From {key}") }
  tab.reload()
  expect offered(tab) == ["From kimchi-book.unread", "From kimchi-book.unread.2"]
  expect not tab.has_text(css("main"), "sample")
}

test "a dozen unreadable saves are all kept" {
  tab = open_tab("/")
  texts = List.filled_by(12, number => "\{{number}")
  for at, text in texts {
    tab.store(:local, "kimchi-book", text)
    enter(tab, "Packs", "{30 + at}")
  }

  expect offered(tab).sorted() == texts.sorted()
}

test "a discard spares whatever another tab has saved while it was asking" {
  (tab, other) = (open_tab("/"), open_tab("/"))
  tab.store(:local, "kimchi-book", "first")
  tab.click("Discard it")
  enter(other, "Packs", "30")
  tab.store(:local, "kimchi-book", "second")
  tab.click("Discard")
  expect offered(tab) == ["second"] and tab.value("Packs") == "30"
  expect not tab.has_text(css("main"), "sample")

  for control in ["Discard it", "Discard"] { tab.click(control) }
  other.reload()
  expect offered(other) == [] and other.value("Packs") == "30"
}
