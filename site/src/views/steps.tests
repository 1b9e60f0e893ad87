// Steps that several page tests take.
import test_tabs { BrowserTab, css, open_blank_tab, open_tab }
import ../rules/book { Book, to_text }

pub fn showing(saved: Book) -> test_tabs.BrowserTab {
  tab = open_blank_tab()
  tab.store(:local, "kimchi-book", to_text(saved))
  tab.visit("/")
  tab
}

pub fn editing(stage: Str) -> BrowserTab {
  tab = open_tab("/")
  tab.click("Edit {stage}")
  tab
}

pub fn enter(tab: BrowserTab, field: Str, text: Str) {
  tab.type(field, text)
  tab.press("enter")
}

// What goes into the open stage, what it keeps and what it discards.
pub fn sums(tab: BrowserTab) -> List<Text> { tab.texts(css(".heap strong")) }
