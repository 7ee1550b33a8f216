// The reports on a batch.
import server/scenarios
import ../main { with_server }
import ../samples { opening_changes }
import ./fixtures { full_kitchen, no_bbq, no_fryer, no_sauce }
import ./requests { log_in, set_up, upload }

test "a report has each restaurant's problems, for its setup as it is now" with scenarios {
  with_server(() => {
    owner = log_in("olga")
    set_up(owner, "airport", no_sauce)
    set_up(owner, "main", full_kitchen)
    set_up(owner, "mall", no_fryer)
    batch = upload(owner, opening_changes)

    first = owner.get("{batch}/report?limit=2")
    expect first.text_at("restaurants.0.problems.0.kind") == "dead_end"
    expect first.text_at("restaurants.0.problems.0.taps.1.item") == "nuggets"
    expect first.json_at("restaurants.1")
      == `{"restaurant":"main","passes":true,"problem_count":0,"problems":[]}`
    second = owner.get("{batch}/report?from={first.text_at("next")}")
    expect second.int_at("restaurants.0.problems.0.cheapest_cents") == 775

    expect owner.get("{batch}/report/airport").json_at("passes") == "false"
    expect owner.get("{batch}/report/airport?skip=1").int_at("problems.size") == 0
    set_up(owner, "airport", no_bbq)
    expect owner.get("{batch}/report/airport").json_at("passes") == "true"
    expect owner.get("{batch}/report/pier").status() == 404
  })
}
