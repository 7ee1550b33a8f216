{
"/restaurants": {"restaurants": [{"id": "air", "name": "Air", "equipment": [], "excluded": ["apple"], "batch": "0664833943e46058d7ec091d26bca06f"}, {"id": "main", "name": "Main", "equipment": ["fryer"], "excluded": [], "batch": "0664833943e848b34584c8af4ee70e14"}]},
"/batches": {"batches": [{"id": "0664833943f01896449c381fae68e4c4", "title": "Wraps", "status": "draft", "base": "0664833943e848b34584c8af4ee70e14", "uploaded": {"by": "m06648339439258b956432f18e71c068d", "at": "2027-01-07T23:30:24.511Z"}}, {"id": "0664833943e848b34584c8af4ee70e14", "title": "Fries by default", "status": "latest", "base": "0664833943e46058d7ec091d26bca06f", "uploaded": {"by": "m06648339439258b956432f18e71c068d", "at": "2027-01-07T23:30:24.509Z"}, "committed": {"by": "m06648339439258b956432f18e71c068d", "at": "2027-01-07T23:30:24.510Z"}}, {"id": "0664833943e46058d7ec091d26bca06f", "title": "Opening", "status": "superseded", "uploaded": {"by": "m06648339439258b956432f18e71c068d", "at": "2027-01-07T23:30:24.508Z"}, "committed": {"by": "m06648339439258b956432f18e71c068d", "at": "2027-01-07T23:30:24.509Z"}}]},
"/restaurants/air": {"id": "air", "name": "Air", "equipment": [], "excluded": ["apple"], "batch": "0664833943e46058d7ec091d26bca06f"},
"/restaurants/air/menu": {"batch": "0664833943e46058d7ec091d26bca06f", "menu": {"listed": [{"item": "meal", "price_cents": 799, "starting_cents": 849}], "items": [{"id": "salad", "name": "Salad", "groups": []}, {"id": "meal", "name": "Meal", "groups": ["side"]}], "groups": [{"id": "side", "name": "Side", "min": 1, "max": 1, "options": [{"item": "salad", "extra_cents": 50}], "defaults": []}]}},
"/restaurants/main": {"id": "main", "name": "Main", "equipment": ["fryer"], "excluded": [], "batch": "0664833943e848b34584c8af4ee70e14"},
"/restaurants/main/menu": {"batch": "0664833943e848b34584c8af4ee70e14", "menu": {"listed": [{"item": "fries", "price_cents": 199, "starting_cents": 199}, {"item": "meal", "price_cents": 799, "starting_cents": 799}], "items": [{"id": "apple", "name": "Apple", "groups": []}, {"id": "fries", "name": "Fries", "groups": []}, {"id": "salad", "name": "Salad", "groups": []}, {"id": "meal", "name": "Meal", "groups": ["side"]}], "groups": [{"id": "side", "name": "Side", "min": 1, "max": 1, "options": [{"item": "fries", "extra_cents": 0}, {"item": "salad", "extra_cents": 50}, {"item": "apple", "extra_cents": 80}], "defaults": ["fries"]}]}},
"/batches/0664833943e848b34584c8af4ee70e14/report": {"restaurants": [{"restaurant": "air", "passes": false, "problem_count": 2, "problems": [{"kind": "invalid_default", "message": "Side defaults to fries, which it doesn't offer.", "taps": [{"level": 0, "item": "meal", "name": "Meal", "cents": 799}], "group": "side", "unavailable": [{"item": "fries", "why": "no_equipment", "equipment": ["fryer"]}]}, {"kind": "wrong_price", "message": "Meal is advertised at 799 cents, and starts at 849.", "taps": [{"level": 0, "item": "meal", "name": "Meal", "cents": 799}, {"level": 1, "group": "side", "item": "salad", "name": "Salad", "cents": 50}], "advertised_cents": 799, "cheapest_cents": 849}]}, {"restaurant": "main", "passes": true, "problem_count": 0, "problems": []}]},
"/batches/0664833943e848b34584c8af4ee70e14/report/air": {"restaurant": "air", "passes": false, "problem_count": 2, "problems": [{"kind": "invalid_default", "message": "Side defaults to fries, which it doesn't offer.", "taps": [{"level": 0, "item": "meal", "name": "Meal", "cents": 799}], "group": "side", "unavailable": [{"item": "fries", "why": "no_equipment", "equipment": ["fryer"]}]}, {"kind": "wrong_price", "message": "Meal is advertised at 799 cents, and starts at 849.", "taps": [{"level": 0, "item": "meal", "name": "Meal", "cents": 799}, {"level": 1, "group": "side", "item": "salad", "name": "Salad", "cents": 50}], "advertised_cents": 799, "cheapest_cents": 849}]},
"/batches/0664833943e848b34584c8af4ee70e14/report/main": {"restaurant": "main", "passes": true, "problem_count": 0, "problems": []},
"/batches/0664833943f01896449c381fae68e4c4/report": {"restaurants": [{"restaurant": "air", "passes": false, "problem_count": 2, "problems": [{"kind": "invalid_default", "message": "Side defaults to fries, which it doesn't offer.", "taps": [{"level": 0, "item": "meal", "name": "Meal", "cents": 799}], "group": "side", "unavailable": [{"item": "fries", "why": "no_equipment", "equipment": ["fryer"]}]}, {"kind": "wrong_price", "message": "Meal is advertised at 799 cents, and starts at 849.", "taps": [{"level": 0, "item": "meal", "name": "Meal", "cents": 799}, {"level": 1, "group": "side", "item": "salad", "name": "Salad", "cents": 50}], "advertised_cents": 799, "cheapest_cents": 849}]}, {"restaurant": "main", "passes": true, "problem_count": 0, "problems": []}]},
"/batches/0664833943f01896449c381fae68e4c4/report/air": {"restaurant": "air", "passes": false, "problem_count": 2, "problems": [{"kind": "invalid_default", "message": "Side defaults to fries, which it doesn't offer.", "taps": [{"level": 0, "item": "meal", "name": "Meal", "cents": 799}], "group": "side", "unavailable": [{"item": "fries", "why": "no_equipment", "equipment": ["fryer"]}]}, {"kind": "wrong_price", "message": "Meal is advertised at 799 cents, and starts at 849.", "taps": [{"level": 0, "item": "meal", "name": "Meal", "cents": 799}, {"level": 1, "group": "side", "item": "salad", "name": "Salad", "cents": 50}], "advertised_cents": 799, "cheapest_cents": 849}]},
"/batches/0664833943f01896449c381fae68e4c4/report/main": {"restaurant": "main", "passes": true, "problem_count": 0, "problems": []}
}
