// Which restaurants a commit moves, when it's refused, and what races and faults do to it.
import json
import random
import tasks
import server/scenarios { TestClient }
import ../chain { Action, Chain, restaurant_ids }
import ../changes { Change, Target }
import ../main { with_server }
import ../setup { Setup }
import ./fixtures {
  dearer_nuggets, drop_mustard, full_kitchen, meal_chain, no_bbq, no_equipment, one_sauce_chain,
  put_item,
}
import ./lockstep { expect_restaurants, is_answer, send, take_step }
import ./replies { live_batch }
import ./requests {
  Details, add_account, commit, hire, log_in, open_chain, set_up, try_set_up, upload,
}

test "a restaurant that fails keeps all of its menu, until a later batch mends it" with scenarios {
  with_server(() => {
    owner = log_in("olga")
    _ = open_chain(owner, meal_chain)
    previous = owner.get("/restaurants/airport/menu").body

    batch = upload(owner, drop_mustard)
    expect commit(hire(owner, "eve", "editor"), batch).status() == 403
    expect commit(owner, batch).body
      == `{"committed":["main"],"held":[{"restaurant":"airport","problem_count":1}]}`
    expect owner.get("/restaurants/airport/menu").body == previous
    expect owner.get("/restaurants/main/menu").int_at("menu.listed.0.starting_cents") == 275
    expect owner.get("{batch}/report/airport").text_at("problems.0.group") == "sauce"

    mend = upload(owner, `[{"op":"put_item","id":"mustard","name":"Honey mustard"}]`)
    expect commit(owner, mend).int_at("held.size") == 0
    expect owner.get("/restaurants/airport/menu").int_at("menu.listed.0.starting_cents") == 275
  })
}

test "a batch records its base, who uploaded it and who first committed it" with scenarios {
  with_server(() => {
    owner = log_in("olga")
    opening = open_chain(owner, one_sauce_chain)
    editor_id = add_account(owner, "eve", "editor").text_at("id")
    manager_id = add_account(owner, "max", "manager").text_at("id")
    batch = upload(log_in("eve"), dearer_nuggets)
    draft = owner.get(batch)
    expect "/batches/{draft.text_at("base")}" == opening
    expect draft.text_at("uploaded.by") == editor_id and not draft.body.contains("committed")

    expect commit(log_in("max"), batch).status() == 200
    committed = owner.get(batch)
    expect committed.text_at("committed.by") == manager_id
    expect commit(owner, batch).status() == 200 and owner.get(batch).body == committed.body
  })
}

test "the latest batch can be committed again, and no other can" with scenarios {
  with_server(() => {
    owner = log_in("olga")
    opening = open_chain(owner, meal_chain)
    (batch, rival) = (upload(owner, drop_mustard), upload(owner, "[]"))
    expect commit(owner, batch).status() == 200
    for closed in [opening, rival] {
      expect commit(owner, closed).text_at("error") == "out_of_date"
    }

    expect owner.get(opening).text_at("status") == "superseded"
    expect owner.get(rival).text_at("status") == "stale"
    expect owner.delete(batch).status() == 409

    draft = upload(owner, "[]")
    set_up(owner, "airport", full_kitchen)
    set_up(owner, "pier", full_kitchen)
    expect owner.get("/restaurants/pier/menu").status() == 404
    expect commit(owner, batch).json_at("committed") == `["airport","main","pier"]`
    expect live_batch(owner, "airport") == batch
    expect commit(owner, draft).status() == 200
  })
}

test "a commit that's sent again under its key says that it landed" with scenarios {
  with_server(() => {
    owner = log_in("olga")
    _ = open_chain(owner, meal_chain)
    (batch, keyed) = (upload(owner, drop_mustard), owner.with_header("idempotency-key", "spring"))
    first = commit(keyed, batch)
    expect first.status() == 200 and commit(owner, upload(owner, "[]")).status() == 200
    expect commit(keyed, batch).body == first.body
  })
}

test "a batch that passes nowhere isn't built on" with scenarios {
  with_server(() => {
    owner = log_in("olga")
    opening = open_chain(owner, meal_chain)
    batch = upload(owner, `[{"op":"set_price","id":"meal","price_cents":701}]`)
    expect commit(owner, batch).text_at("error") == "none_pass"
    expect owner.get(opening).text_at("status") == "latest"
  })
}

test "a restaurant with nothing to sell doesn't let a broken batch through" with scenarios {
  with_server(() => {
    owner = log_in("olga")
    _ = open_chain(owner, one_sauce_chain)
    set_up(owner, "new", no_equipment)
    good = upload(owner, dearer_nuggets)
    broken = upload(owner, `[{"op":"remove_item","id":"bbq"}]`)
    for id in ["air", "main", "new"] {
      expect owner.get("{broken}/report/{id}").json_at("passes") == "{id == "new"}"
    }

    refused = commit(owner, broken)
    expect refused.status() == 409 and refused.text_at("error") == "none_pass"
    expect refused.text_at("message")
      == "No restaurant that passes with this batch would have anything to sell on its front page."
    expect [good, broken].all(batch => owner.get(batch).text_at("status") == "draft")
    expect owner.get("/restaurants/new/menu").status() == 404
    expect commit(owner, good).json_at("committed") == `["air","main","new"]`
  })
}

test "one item on sale lets a draft through, and the latest batch needs none" with scenarios {
  with_server(() => {
    owner = log_in("olga")
    _ = open_chain(owner, one_sauce_chain)
    set_up(owner, "new", no_equipment)
    edits = [Change.remove_item(Target { id: "bbq" }), put_item("cola", 150, [])]
    batch = upload(owner, json.encode(edits))
    first = commit(owner, batch)
    expect first.json_at("committed") == `["new"]` and first.int_at("held.size") == 2

    set_up(owner, "new", Details { excluded: ["cola"] })
    again = commit(owner, batch)
    expect again.status() == 200 and again.body == first.body
  })
}

test "a batch that fails nowhere may empty every menu" with scenarios {
  with_server(() => {
    owner = log_in("olga")
    _ = open_chain(owner, one_sauce_chain)
    batch = upload(owner, `[{"op":"remove_item","id":"nuggets"}]`)
    expect commit(owner, batch).body == `{"committed":["air","main"],"held":[]}`
  })
}

test "of two drafts that are committed at once, just one lands" with scenarios {
  with_server(() => {
    owner = log_in("olga")
    _ = open_chain(owner, meal_chain)
    drafts = [upload(owner, "[]"), upload(owner, "[]")]
    statuses = simulate(only: [], () => tasks.map_index(2, i => commit(owner, drafts[i]).status()))
    expect statuses.sorted() == [200, 409]
    winner = drafts[if statuses[0] == 200 { 0 } else { 1 }]
    expect live_batch(owner, "airport") == winner and live_batch(owner, "main") == winner
  })
}

// Either is fine alone, but together they'd leave Main Street with no sauce.
test "a commit and a new setup can't both take a sauce away" with scenarios {
  with_server(() => {
    owner = log_in("olga")
    opening = open_chain(owner, meal_chain)
    set_up(owner, "pier", full_kitchen)
    batch = upload(owner, drop_mustard)
    replies = simulate(only: [], () => tasks.map_index(2, i => {
      if i == 0 { commit(owner, batch) } else { try_set_up(owner, "main", no_bbq) }
    }))

    expect replies[0].status() == 200
    outcome = (replies[1].status(), live_batch(owner, "main"))
    expect outcome == (200, opening) or outcome == (409, batch)
  })
}

fn has_same_restaurants(client: TestClient, plain: Chain, paths: [Text]) -> Bool {
  restaurant_ids.all(id => {
    shown = client.get("/restaurants/{id}")
    restaurant = plain.restaurants.get(id) else return shown.status() == 404
    if shown.status() != 200 { return false }
    batch = json.parse(shown.body).at("batch").opt_text()
    json.decode<Setup>(shown.body) == restaurant.kiosk.setup
      and batch.map(it => "/batches/{it}") == restaurant.batch.map(at => paths[at])
  })
}

const every_order: List<List<Size>> = [
  [0, 1, 2],
  [0, 2, 1],
  [1, 0, 2],
  [1, 2, 0],
  [2, 0, 1],
  [2, 1, 0],
]

// A commit checks the restaurants before its change begins, so others can act in between.
test "a commit and any two other changes at once act as if they took turns" (seed: u64)
    with scenarios {
  set_time_limit(5m)
  with_server(() => {
    owner = log_in("olga")
    var rng = random.new(seed), plain = Chain {}, paths = List<Text>()
    while plain.batches.size < 3 or plain.batches.last()?.status != "draft" {
      _ = take_step(owner, plain.random_action(edit rng), edit plain, edit paths)
    }

    actions: List<Action> = [
      :commit(paths.size - 1),
      plain.random_action(edit rng),
      plain.random_action(edit rng),
    ]
    replies = simulate(only: [], () => tasks.map_index(3, i => send(owner, actions[i], paths)))
    for order in every_order {
      var turns = copy plain
      if order.all(i => is_answer(replies[i], turns.act(actions[i])))
          and has_same_restaurants(owner, turns, paths) {
        return expect_restaurants(owner, turns, paths)
      }
    }

    panic("no order of the three gives these replies and these restaurants")
  })
}

// This runs many times, with a crash, a power loss, a full disk or a failed sync at each write.
test "whatever fails, a commit lands whole or not at all" with scenarios {
  with_server(() => {
    owner = log_in("olga")
    opening = open_chain(owner, meal_chain)
    batch = upload(owner, `[{"op":"set_price","id":"fries","price_cents":275}]`)
    reply = simulate(() => commit(owner, batch))

    has_landed = owner.get(batch).text_at("status") == "latest"
    if reply.end is :status(200) { expect has_landed }
    for restaurant in ["airport", "main"] {
      expect live_batch(owner, restaurant) == if has_landed { batch } else { opening }
    }

    expect commit(owner, batch).json_at("committed") == `["airport","main"]`
  })
}
