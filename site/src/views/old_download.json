{"product":{"id":1,"name":"Baechu kimchi","method":"Spread the paste between the leaves, and pack. A little stays on the belt.","lines":[{"source":{"stage":{"id":2,"name":"Salted cabbage","method":"Rinse in three tanks, and drain cut side down for 4 hours.","lines":[{"source":{"stage":{"id":3,"name":"Brined cabbage","method":"Hold under the brine for 16 hours at 15 °C, and lift out.","lines":[{"source":{"stage":{"id":4,"name":"Trimmed cabbage","method":"Take off the outer leaves and the root, and split each head in two.","lines":[{"source":{"ingredient":"Napa cabbage"},"grams":10000.0,"role":"food"}],"water":0.0,"salt":0.0,"solids":0.0,"waste":1500.0,"is_named":false}},"grams":8500.0,"role":"food"},{"source":{"ingredient":"Water"},"grams":8800.0,"role":"bath"},{"source":{"ingredient":"Sea salt"},"grams":1200.0,"role":"bath"}],"water":-1300.0,"salt":230.0,"solids":-30.0,"waste":0.0,"is_named":false}},"grams":7400.0,"role":"food"},{"source":{"ingredient":"Water"},"grams":9000.0,"role":"bath"}],"water":-300.0,"salt":-120.0,"solids":0.0,"waste":0.0,"is_named":true}},"grams":7000.0,"role":"food"},{"source":{"stage":{"id":5,"name":"Seasoning paste","method":"Let the pepper swell in the cold porridge and stock, and then mix in the rest.","lines":[{"source":{"stage":{"id":6,"name":"Soaked radish","method":"Cut into matchsticks, soak in the thinned soy sauce for 30 minutes, and drain.","lines":[{"source":{"ingredient":"Radish"},"grams":1000.0,"role":"food"},{"source":{"ingredient":"Soy sauce"},"grams":150.0,"role":"bath"},{"source":{"ingredient":"Water"},"grams":150.0,"role":"bath"}],"water":-130.0,"salt":8.0,"solids":2.0,"waste":0.0,"is_named":false}},"grams":800.0,"role":"food"},{"source":{"stage":{"id":7,"name":"Rice porridge","method":"Whisk over steam until it turns glossy, and cool.","lines":[{"source":{"ingredient":"Water"},"grams":900.0,"role":"food"},{"source":{"ingredient":"Glutinous rice flour"},"grams":100.0,"role":"food"}],"water":-80.0,"salt":0.0,"solids":0.0,"waste":0.0,"is_named":true}},"grams":450.0,"role":"food"},{"source":{"stage":{"id":8,"name":"Kelp stock","method":"Simmer for 40 minutes, strain and cool.","lines":[{"source":{"ingredient":"Water"},"grams":2000.0,"role":"food"},{"source":{"ingredient":"Dried kelp"},"grams":50.0,"role":"bath"},{"source":{"ingredient":"Dried anchovy"},"grams":35.0,"role":"bath"},{"source":{"ingredient":"Dried mussel"},"grams":15.0,"role":"bath"}],"water":-300.0,"salt":3.0,"solids":17.0,"waste":0.0,"is_named":true}},"grams":350.0,"role":"food"},{"source":{"stage":{"id":9,"name":"Fish sauce","method":"Ferment under the salt for 18 months, and filter off the bones and the lees.","lines":[{"source":{"ingredient":"Anchovy"},"grams":3000.0,"role":"food"},{"source":{"ingredient":"Sea salt"},"grams":1000.0,"role":"food"}],"water":-500.0,"salt":-200.0,"solids":-600.0,"waste":0.0,"is_named":true}},"grams":220.0,"role":"food"},{"source":{"ingredient":"Red pepper powder"},"grams":400.0,"role":"food"},{"source":{"ingredient":"Onion"},"grams":200.0,"role":"food"},{"source":{"ingredient":"Garlic"},"grams":180.0,"role":"food"},{"source":{"ingredient":"Spring onion"},"grams":170.0,"role":"food"},{"source":{"ingredient":"Salted shrimp"},"grams":120.0,"role":"food"},{"source":{"ingredient":"Sugar"},"grams":50.0,"role":"food"},{"source":{"ingredient":"Ginger"},"grams":40.0,"role":"food"},{"source":{"ingredient":"Sea salt"},"grams":20.0,"role":"food"}],"water":0.0,"salt":0.0,"solids":0.0,"waste":0.0,"is_named":true}},"grams":3000.0,"role":"food"}],"water":0.0,"salt":0.0,"solids":0.0,"waste":150.0,"is_named":true},"shelf":[{"name":"Anchovy","water":73.00,"salt":0.30,"allergens":["fish"]},{"name":"Dried anchovy","water":25.00,"salt":6.00,"allergens":["fish"]},{"name":"Dried kelp","water":12.00,"salt":7.00,"allergens":[]},{"name":"Dried mussel","water":15.00,"salt":3.00,"allergens":["shellfish"]},{"name":"Garlic","water":65.00,"salt":0.00,"allergens":[]},{"name":"Ginger","water":83.00,"salt":0.00,"allergens":[]},{"name":"Glutinous rice flour","water":12.00,"salt":0.00,"allergens":[]},{"name":"Korean pear","water":87.00,"salt":0.00,"allergens":[]},{"name":"Napa cabbage","water":95.00,"salt":0.00,"allergens":[]},{"name":"Onion","water":90.00,"salt":0.00,"allergens":[]},{"name":"Oyster","water":82.00,"salt":1.20,"allergens":["shellfish"]},{"name":"Radish","water":94.00,"salt":0.00,"allergens":[]},{"name":"Red pepper powder","water":12.00,"salt":0.00,"allergens":[]},{"name":"Salted shrimp","water":62.00,"salt":22.00,"allergens":["shrimp"]},{"name":"Sea salt","water":10.00,"salt":86.00,"allergens":[]},{"name":"Sesame seeds","water":3.00,"salt":0.00,"allergens":["sesame"]},{"name":"Soy sauce","water":70.00,"salt":16.00,"allergens":["soy","wheat"]},{"name":"Spring onion","water":91.00,"salt":0.00,"allergens":[]},{"name":"Sugar","water":0.00,"salt":0.00,"allergens":[]},{"name":"Water","water":100.00,"salt":0.00,"allergens":[]}],"plan":{"basis":"order","packs":2000,"pack_grams":500,"ingredient":"Napa cabbage","delivered":1500.0},"least_salt":1.80,"most_salt":2.40}
