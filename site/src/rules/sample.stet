// The recipe that the page opens with. Its figures are plausible, but they're made up.
import ./pantry { Ingredient }
import ./recipe { Grams, Line, Stage }

pub const starting_pantry: List<Ingredient> = [
  Ingredient { name: "Anchovy", water: 73, salt: 0.3, allergens: [:fish] },
  Ingredient { name: "Dried anchovy", water: 25, salt: 6, allergens: [:fish] },
  Ingredient { name: "Dried kelp", water: 12, salt: 7 },
  Ingredient { name: "Dried mussel", water: 15, salt: 3, allergens: [:shellfish] },
  Ingredient { name: "Garlic", water: 65, salt: 0 },
  Ingredient { name: "Ginger", water: 83, salt: 0 },
  Ingredient { name: "Glutinous rice flour", water: 12, salt: 0 },
  Ingredient { name: "Korean pear", water: 87, salt: 0 },
  Ingredient { name: "Napa cabbage", water: 95, salt: 0 },
  Ingredient { name: "Onion", water: 90, salt: 0 },
  Ingredient { name: "Oyster", water: 82, salt: 1.2, allergens: [:shellfish] },
  Ingredient { name: "Radish", water: 94, salt: 0 },
  Ingredient { name: "Red pepper powder", water: 12, salt: 0 },
  Ingredient { name: "Salted shrimp", water: 62, salt: 22, allergens: [:shrimp] },
  Ingredient { name: "Sea salt", water: 10, salt: 86 },
  Ingredient { name: "Sesame seeds", water: 3, salt: 0, allergens: [:sesame] },
  Ingredient { name: "Soy sauce", water: 70, salt: 16, allergens: [:soy, :wheat] },
  Ingredient { name: "Spring onion", water: 91, salt: 0 },
  Ingredient { name: "Sugar", water: 0, salt: 0 },
  Ingredient { name: "Water", water: 100, salt: 0 },
]

pub fn kimchi() -> Stage {
  Stage {
    id: 1,
    name: "Baechu kimchi",
    method: "Spread the paste between the leaves, and pack. A little stays on the belt.",
    lines: [made(salted_cabbage(), 7000), made(paste(), 3000)],
    waste: 150,
  }
}

fn salted_cabbage() -> Stage {
  Stage {
    id: 2,
    name: "Salted cabbage",
    method: "Rinse in three tanks, and drain cut side down for 4 hours.",
    lines: [made(brined_cabbage(), 7400), bath("Water", 9000)],
    water: -300,
    salt: -120,
  }
}

fn brined_cabbage() -> Stage {
  Stage {
    id: 3,
    name: "Brined cabbage",
    method: "Hold under the brine for 16 hours at 15 °C, and lift out.",
    lines: [made(trimmed_cabbage(), 8500), bath("Water", 8800), bath("Sea salt", 1200)],
    water: -1300,
    salt: 230,
    solids: -30,
    is_named: false,
  }
}

fn trimmed_cabbage() -> Stage {
  Stage {
    id: 4,
    name: "Trimmed cabbage",
    method: "Take off the outer leaves and the root, and split each head in two.",
    lines: [food("Napa cabbage", 10_000)],
    waste: 1500,
    is_named: false,
  }
}

fn paste() -> Stage {
  Stage {
    id: 5,
    name: "Seasoning paste",
    method: "Let the pepper swell in the cold porridge and stock, and then mix in the rest.",
    lines: [
      made(soaked_radish(), 800), made(porridge(), 450), made(stock(), 350),
      made(fish_sauce(), 220), food("Red pepper powder", 400), food("Onion", 200),
      food("Garlic", 180), food("Spring onion", 170), food("Salted shrimp", 120), food("Sugar", 50),
      food("Ginger", 40), food("Sea salt", 20),
    ],
  }
}

fn soaked_radish() -> Stage {
  Stage {
    id: 6,
    name: "Soaked radish",
    method: "Cut into matchsticks, soak in the thinned soy sauce for 30 minutes, and drain.",
    lines: [food("Radish", 1000), bath("Soy sauce", 150), bath("Water", 150)],
    water: -130,
    salt: 8,
    solids: 2,
    is_named: false,
  }
}

fn porridge() -> Stage {
  Stage {
    id: 7,
    name: "Rice porridge",
    method: "Whisk over steam until it turns glossy, and cool.",
    lines: [food("Water", 900), food("Glutinous rice flour", 100)],
    water: -80,
  }
}

fn stock() -> Stage {
  Stage {
    id: 8,
    name: "Kelp stock",
    method: "Simmer for 40 minutes, strain and cool.",
    lines: [
      food("Water", 2000), bath("Dried kelp", 50), bath("Dried anchovy", 35),
      bath("Dried mussel", 15),
    ],
    water: -300,
    salt: 3,
    solids: 17,
  }
}

fn fish_sauce() -> Stage {
  Stage {
    id: 9,
    name: "Fish sauce",
    method: "Ferment under the salt for 18 months, and filter off the bones and the lees.",
    lines: [food("Anchovy", 3000), food("Sea salt", 1000)],
    water: -500,
    salt: -200,
    solids: -600,
  }
}

fn food(name: Str, grams: Grams) -> Line { Line { source: :ingredient(name), grams } }

fn bath(name: Str, grams: Grams) -> Line { Line { source: :ingredient(name), grams, role: :bath } }

fn made(take stage: Stage, grams: Grams) -> Line { Line { source: :stage(stage), grams } }
