import ./fixtures { kimchi, salted }

expect pull_list(batch.for_order(kimchi(), 10_000)).map(it => "{it.name} {it.weight}")
  == ["water 10200", "cabbage 10000", "salt 1120", "fish sauce 400", "chili 280"]

expect pull_list(batch.for_order(kimchi(), 1)).size == 5

expect unweighed(batch.for_order(kimchi(), 5)).map(it => "{it.stage}: {it.line}")
  == ["paste: salt", "paste: chili", "paste: fish sauce", "salted cabbage: salt"]

expect to_csv(salted(), batch.for_order(salted(), 400))
  == [
    "\u{feff}Stage,Item,Kind,Grams",
    "salted cabbage,cabbage,food,500",
    "salted cabbage,water,bath,450",
    "salted cabbage,salt,bath,50",
    "salted cabbage,,kept,400",
    "salted cabbage,,discarded,600",
  ]
    .map(row => "{row}\r\n")
    .join("")

test "the spreadsheet has every line of every stage in order, even one that rounds to nothing" {
  expect to_csv(kimchi(), batch.for_order(kimchi(), 5)).lines()[1..] == [
    "paste,salt,food,0",
    "paste,chili,food,0",
    "paste,fish sauce,food,0",
    "paste,water,food,1",
    "paste,,kept,1",
    "paste,,discarded,0",
    "salted cabbage,cabbage,food,5",
    "salted cabbage,water,bath,5",
    "salted cabbage,salt,bath,0",
    "salted cabbage,,kept,4",
    "salted cabbage,,discarded,6",
    "kimchi,paste,food,1",
    "kimchi,salted cabbage,food,4",
    "kimchi,,kept,5",
    "kimchi,,discarded,0",
  ]
}
