// The reports on a batch.
import json
import server/scenarios { Reply }
import ../catalog { Item }
import ../changes { Change }
import ../main { with_server }
import ../names { Id }
import ../samples { opening_changes }
import ./fixtures { full_kitchen, no_bbq, no_fryer, no_sauce, one_sauce_chain }
import ./requests { log_in, open_chain, set_up, upload }

test "a report has each restaurant's problems, for its setup as it is now" with scenarios {
  with_server(() => {
    owner = log_in("olga")
    set_up(owner, "airport", no_sauce)
    set_up(owner, "main", full_kitchen)
    set_up(owner, "mall", no_fryer)
    batch = upload(owner, opening_changes)

    first = owner.get("{batch}/report?limit=2")
    expect first.text_at("restaurants.0.problems.0.kind") == "dead_end"
    expect first.text_at("restaurants.0.problems.0.taps.1.item") == "nuggets"
    expect first.json_at("restaurants.1")
      == `{"restaurant":"main","passes":true,"problem_count":0,"problems":[]}`
    second = owner.get("{batch}/report?from={first.text_at("next")}")
    expect second.int_at("restaurants.0.problems.0.cheapest_cents") == 775

    expect owner.get("{batch}/report/airport").json_at("passes") == "false"
    expect owner.get("{batch}/report/airport?skip=1").int_at("problems.size") == 0
    set_up(owner, "airport", no_bbq)
    expect owner.get("{batch}/report/airport").json_at("passes") == "true"
    expect owner.get("{batch}/report/pier").status() == 404
  })
}

// The item that each of the problems at `path` begins with.
fn first_taps(report: Reply, path: Str) -> List<Text> {
  List.filled_by(report.int_at("{path}.size"), at => report.text_at("{path}.{at}.taps.0.item"))
}

test "a row has the first five problems, and a restaurant's report has the rest" with scenarios {
  with_server(() => {
    owner = log_in("olga")
    _ = open_chain(owner, one_sauce_chain)
    ids: List<Id> = ["f", "e", "d", "c", "b", "a"]
    items = ids.map(id => Item { id, name: "An item", price_cents: 100, advertised_cents: 99 })
    batch = upload(owner, json.encode(items.map(item => Change.put_item(item))))

    whole = owner.get("{batch}/report")
    for row in 0..2 {
      expect whole.int_at("restaurants.{row}.problem_count") == 6
      expect first_taps(whole, "restaurants.{row}.problems") == ["a", "b", "c", "d", "e"]
    }

    expect first_taps(owner.get("{batch}/report/air"), "problems") == ["a", "b", "c", "d", "e", "f"]
    rest = owner.get("{batch}/report/air?skip=5")
    expect first_taps(rest, "problems") == ["f"] and rest.int_at("problem_count") == 6
  })
}
