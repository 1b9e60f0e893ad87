import test_tabs { BrowserTab, css, open_blank_tab, open_tab, wait }
import ./steps { click_each, enter, saved_text }

with test_tabs

// What a field takes. `outside` is just past each end, and one place too fine.
data Limits {
  least: Text,
  most: Text,
  outside: List<Text>,
  message: Text,
  may_be_blank: Bool = false,
}

const whole = Limits {
  least: "1",
  most: "1,000,000",
  outside: ["0", "1000001", "2.5"],
  message: "Enter a whole number from 1 to 1,000,000.",
}

const weight = Limits {
  least: "0.1",
  most: "1,000,000",
  outside: ["0", "1000000.1", "12.25"],
  message: "Enter a number from 0.1 to 1,000,000, with at most one decimal place.",
}

const weight_or_zero = Limits {
  least: "0",
  most: "1,000,000",
  outside: ["-0.1", "1000000.1", "12.25"],
  message: "Enter a number from 0 to 1,000,000, with at most one decimal place.",
}

const percent = Limits {
  least: "0",
  most: "100",
  outside: ["-0.01", "100.01", "2.125"],
  message: "Enter a number from 0 to 100, with at most two decimal places.",
}

// Every number field, after the clicks that show it.
const screens: List<(List<Text>, List<(Text, Limits)>)> = [
  (["Batch sheet"], [("Packs", whole), ("Grams a pack", whole)]),
  (
    ["From a delivery"],
    [
      ("Least salt, percent", percent),
      ("Most salt, percent", percent),
      ("Grams a pack", whole),
      ("Kilograms", weight),
    ],
  ),
  (
    ["Edit Trimmed cabbage"],
    [
      ("Least salt, percent", percent),
      ("Most salt, percent", percent),
      ("Grams of Napa cabbage", weight),
      ("Water in grams", weight_or_zero),
      ("Salt in grams", weight_or_zero),
      ("Solids in grams", weight_or_zero),
      ("Grams trimmed or left behind", weight_or_zero),
    ],
  ),
  (
    ["Edit Trimmed cabbage", "Measured"],
    [
      ("Least salt, percent", percent),
      ("Most salt, percent", percent),
      ("Grams of Napa cabbage", weight),
      ("Weight kept, g", weight),
      ("Salt in grams", weight_or_zero),
      ("Solids in grams", weight_or_zero),
      ("Grams trimmed or left behind", weight_or_zero),
      ("Salt reading, %", Limits { ..percent, may_be_blank: true }),
    ],
  ),
]

test "each number field says what it takes when it refuses an entry, and takes just that" {
  set_time_limit(3m)
  (way_in, fields) = each(screens)
  tab = open_tab("/")
  click_each(tab, way_in)
  expect tab.count(css("input[inputmode]")) == fields.size

  for (field, limits) in fields {
    enter(tab, field, "7")
    for at, typed in limits.outside + ["lots", ""] {
      if typed == "" and limits.may_be_blank { continue }

      // The two ends are taken in turn, so each is a change. That also clears the last message.
      earlier = saved_text(tab)
      enter(tab, field, if at % 2 == 0 { limits.most } else { limits.least })
      accepted = saved_text(tab)
      expect accepted != earlier and not tab.screen().contains("Enter a")

      tab.type(field, typed)
      if at % 2 == 0 { tab.press("enter") }
      tab.focus("Download")
      expect tab.screen().contains(limits.message) and saved_text(tab) == accepted
      expect not tab.screen().contains("isn't valid")
    }

    wait(6s)  // The blank's message goes by itself.
  }
}

test "the pantry's dialog says what its fields take, and saves nothing until they have it" {
  field = each("Water, %", "Salt, %")
  tab = open_tab("/")
  click_each(tab, ["Pantry", "Edit Sugar"])
  expect tab.count(css("input[inputmode]")) == 2
  tab.type(field, each(percent.outside + ["lots"]))
  tab.click("Save")
  expect tab.texts(css("dialog .alert")) == ["{field}: {percent.message}"]
    and saved_text(tab) is none

  enter(tab, field, "99.99")
  expect tab.count(css("dialog")) == 0 and tab.is_visible("99.99%")
}

test "a number can still be typed as it's written in the person's own language" {
  tab = open_blank_tab()
  tab.set_language("de")
  tab.visit("/")
  tab.click("From a delivery")
  enter(tab, "Kilograms", each("12,5", "１２.５"))
  expect tab.is_visible("Napa cabbage: 12.500 kg")
}
