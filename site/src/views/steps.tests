// Steps that several page tests take.
import test_tabs { BrowserTab, css, open_tab }

pub fn editing(stage: Str) -> BrowserTab {
  tab = open_tab("/")
  tab.click("Edit {stage}")
  tab
}

pub fn enter(tab: BrowserTab, field: Str, text: Str) {
  tab.type(field, text)
  tab.press("enter")
}

// What goes into the open stage, what it keeps and what it discards.
pub fn sums(tab: BrowserTab) -> List<Text> { tab.texts(css(".heap strong")) }
