{
"/restaurants": {"restaurants": [{"id": "air", "name": "Air", "equipment": ["fryer"], "excluded": [], "local": {"prices": [{"item": "fries", "price_cents": 250}, {"item": "wrap", "advertised_cents": null}], "extras": [{"group": "side", "item": "salad", "extra_cents": 60}], "defaults": [{"group": "side", "items": ["salad"]}]}, "batch": "066483e83ac92018663a8730b854b6d2", "idle": [{"item": "wrap"}]}, {"id": "main", "name": "Main", "equipment": ["fryer"], "excluded": [], "batch": "066483e83ac92018663a8730b854b6d2"}]},
"/restaurants/air": {"id": "air", "name": "Air", "equipment": ["fryer"], "excluded": [], "local": {"prices": [{"item": "fries", "price_cents": 250}, {"item": "wrap", "advertised_cents": null}], "extras": [{"group": "side", "item": "salad", "extra_cents": 60}], "defaults": [{"group": "side", "items": ["salad"]}]}, "batch": "066483e83ac92018663a8730b854b6d2", "idle": [{"item": "wrap"}]},
"/restaurants/air/menu": {"batch": "066483e83ac92018663a8730b854b6d2", "menu": {"listed": [{"item": "fries", "price_cents": 250, "starting_cents": 250}, {"item": "meal", "price_cents": 799, "starting_cents": 799}], "items": [{"id": "apple", "name": "Apple", "groups": []}, {"id": "fries", "name": "Fries", "groups": []}, {"id": "salad", "name": "Salad", "groups": []}, {"id": "meal", "name": "Meal", "groups": ["side"]}], "groups": [{"id": "side", "name": "Side", "min": 1, "max": 1, "options": [{"item": "fries", "extra_cents": 0}, {"item": "salad", "extra_cents": 60}, {"item": "apple", "extra_cents": 75}], "defaults": ["salad"]}]}},
"/restaurants/main": {"id": "main", "name": "Main", "equipment": ["fryer"], "excluded": [], "batch": "066483e83ac92018663a8730b854b6d2"},
"/restaurants/main/menu": {"batch": "066483e83ac92018663a8730b854b6d2", "menu": {"listed": [{"item": "fries", "price_cents": 199, "starting_cents": 199}, {"item": "meal", "price_cents": 799, "starting_cents": 799}], "items": [{"id": "apple", "name": "Apple", "groups": []}, {"id": "fries", "name": "Fries", "groups": []}, {"id": "salad", "name": "Salad", "groups": []}, {"id": "meal", "name": "Meal", "groups": ["side"]}], "groups": [{"id": "side", "name": "Side", "min": 1, "max": 1, "options": [{"item": "fries", "extra_cents": 0}, {"item": "salad", "extra_cents": 50}, {"item": "apple", "extra_cents": 75}], "defaults": []}]}},
"/batches/066483e83ad0f09624cd59d3b2853cb4/report": {"restaurants": [{"restaurant": "air", "passes": false, "problem_count": 1, "problems": [{"kind": "wrong_price", "message": "Meal is advertised at 799 cents, and starts at 829.", "taps": [{"level": 0, "item": "meal", "name": "Meal", "cents": 829}, {"level": 1, "group": "side", "item": "fries", "name": "Fries", "cents": 0}], "advertised_cents": 799, "cheapest_cents": 829}], "idle_count": 1, "masked_count": 1}, {"restaurant": "main", "passes": false, "problem_count": 1, "problems": [{"kind": "wrong_price", "message": "Meal is advertised at 799 cents, and starts at 829.", "taps": [{"level": 0, "item": "meal", "name": "Meal", "cents": 829}, {"level": 1, "group": "side", "item": "fries", "name": "Fries", "cents": 0}], "advertised_cents": 799, "cheapest_cents": 829}]}]},
"/batches/066483e83ad0f09624cd59d3b2853cb4/report/air": {"restaurant": "air", "passes": false, "problem_count": 1, "problems": [{"kind": "wrong_price", "message": "Meal is advertised at 799 cents, and starts at 829.", "taps": [{"level": 0, "item": "meal", "name": "Meal", "cents": 829}, {"level": 1, "group": "side", "item": "fries", "name": "Fries", "cents": 0}], "advertised_cents": 799, "cheapest_cents": 829}], "idle": [{"item": "wrap"}], "masked": [{"item": "fries"}]}
}
