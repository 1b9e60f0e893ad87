import ./fixtures { kimchi }

expect kimchi().stages().map(stage => stage.name) == ["paste", "salted cabbage", "kimchi"]
expect kimchi().uses("fish sauce") and not kimchi().uses("soy sauce")

// A stage's name isn't an ingredient's.
expect not kimchi().uses("paste")
