import test_tabs { BrowserTab, css, open_tab, wait }
import ./views/steps { enter }

with test_tabs

fn click_in_notice(tab: BrowserTab, number: Int, button: Str) {
  tab.click(css(".unread:nth-child({number}) button", text: button))
}

// What each of the page's notices gives as its download.
fn offered(tab: BrowserTab) -> List<Text> {
  count = tab.count(css(".unread"))
  for number in 1..=count { click_in_notice(tab, number, "Download it") }
  wait(3s)
  tab.downloads().last_items(count).map(it => it.text())
}

type Deed = change | reload | spoil | spoil_unheard | fill_storage | decline | discard

test "whatever happens next, every tab offers each unreadable save until it's discarded" {
  set_time_limit(3m)
  var waiting: List<Text> = ["\u{feff} 김치\r\n"]
  (tab, other) = (open_tab("/"), open_tab("/"))
  tab.store(:local, "kimchi-book", waiting[0])
  for turn, deed in [each(Deed.all), each(Deed.all), Deed.change, Deed.reload] {
    match deed {
      :change => enter(tab, "Packs", "{30 + turn}")
      :reload => tab.reload()
      :spoil | :spoil_unheard => {
        // Nothing can be done for a save that another writer replaces, so that one is left alone.
        if waiting.has(tab.stored(:local, "kimchi-book") else "none") { continue }
        waiting.push("\{".repeat(turn))
        tab.store(:local, "kimchi-book", "\{".repeat(turn), is_heard: deed == :spoil)
        if deed == :spoil_unheard {
          enter(tab, "Packs", "{30 + turn}")
          other.hide()
          other.show()
        }
      }
      :fill_storage => tab.set_storage_full(true)
      :decline | :discard => {
        first = offered(tab).first() else continue
        packs = tab.value("Packs")
        click_in_notice(tab, 1, "Discard it")
        tab.click(if deed == :discard { "Discard" } else { "Cancel" })
        if deed == :discard { waiting.retain(it => it != first) }
        expect tab.value("Packs") == packs
      }
    }

    for either in [tab, other] { expect offered(either).sorted() == waiting.sorted() }
  }
}
