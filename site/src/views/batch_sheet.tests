import test_tabs { css, open_tab }
import ./steps {
  click_each, enter, expected_salt, measure, open_stage, print_on_a4, with_todays_cabbage,
}

test "the sheet has each stage's weights, and they add up as they're printed" with test_tabs {
  tab = open_tab("/")
  tab.click("Batch sheet")

  // At 985 kg, the last stage is a hundred times its trial.
  enter(tab, "Packs", "1970")
  expect tab.texts(css(".step:nth-child(3) :is(h3, td, .sum)")) == [
    "3 Salted cabbage",
    "Brined cabbage from step 2",
    "742.120 kg",
    "Water bath",
    "902.579 kg",
    "1,644.699 kg in = 700.000 kg kept + 944.699 kg discarded",
  ]
  expect tab.texts(css(".sum")).last() == "1,000.000 kg in = 985.000 kg kept + 15.000 kg discarded"

  // The salt is 120.344 kg for the brine, 8.148 kg for the fish sauce and 2 kg for the paste.
  expect tab.texts(css(".stores td"))[2..6]
    == ["Napa cabbage", "1,002.865 kg", "Sea salt", "130.492 kg"]

  // The lightest is 15 g in a stock of 1,720 g, of which 35 kg are made.
  expect tab.texts(css(".stores td")).last_items(2) == ["Dried mussel", "0.305 kg"]

  tab.click("Download CSV")
  [file] = tab.downloads() else panic("one file is downloaded")
  expect file.name == "Baechu kimchi batch.csv"
  expect file.body.contains("Seasoning paste,Garlic,food,18000")
}

test "each step gives the salt to expect, on paper too, and says which is a reading"
    with test_tabs {
  tab = with_todays_cabbage()
  open_stage(tab, "Fish sauce")
  measure(tab, "2500", "")

  // The radish keeps 8 g of salt in 880 g, the stock 3 g in 1,720 g and the sauce 669 g in 2,500 g.
  expect expected_salt(tab)[..7]
    == ["0.00%", "3.11%", "1.30% measured", "0.91%", "0.00%", "0.17%", "26.76%"]
  tab.set_printing(true)
  expect tab.is_visible("Salt in what's kept: 1.30% measured")
}

test "a measured stage's rows of the CSV are like any other's" with test_tabs {
  tab = with_todays_cabbage()
  click_each(tab, [
    "Batch sheet", "Download CSV", "Recipe", "Measured", "Batch sheet", "Download CSV",
  ])
  [measured, entered] = tab.downloads() else panic("two files are downloaded")
  expect measured.body == entered.body
}

test "a long name doesn't push a printed step's weights out of its box" with test_tabs {
  tab = open_tab("/")
  click_each(tab, ["Pantry", "Edit Red pepper powder"])
  tab.type("Name", "Gochugaru/Yeongyang/coarse/grade1/lot20270108")
  click_each(tab, ["Save", "Batch sheet"])
  print_on_a4(tab)
  card = tab.bounding_box(css(".step:nth-child(8)"))
  expect tab.bounding_box(css(".step:nth-child(8) table")).width <= card.width
}
