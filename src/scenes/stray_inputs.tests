// Writes with a query or a body that they don't take.
import random
import server/scenarios { Call, TestClient, anonymous }
import ../chain { Chain }
import ../main { with_server }
import ./fixtures { dearer_nuggets, one_sauce_chain }
import ./lockstep { request_for, take_step }
import ./replies { menu_at }
import ./requests { hire, log_in, open_chain, upload }

fn nuggets_start_at(client: TestClient, cents: Int) -> Bool {
  ["air", "main"].all(id => menu_at(client, id).listed.map(it => it.starting_cents) == [cents])
}

test "a commit with a query, or with anything in its body, is refused" with scenarios {
  with_server(() => {
    owner = log_in("olga")
    _ = open_chain(owner, one_sauce_chain)
    (batch, only_air) = (upload(owner, dearer_nuggets), `{"restaurants":["air"]}`)
    expect owner.post("{batch}/commit", only_air).status() == 400
    expect owner.post("{batch}/commit", "air").status() == 400
    expect owner.post("{batch}/commit?dry_run=true", "").status() == 400
    expect hire(owner, "eve", "editor").post("{batch}/commit", only_air).status() == 403
    expect anonymous().post("{batch}/commit", only_air).status() == 401
    expect owner.get(batch).text_at("status") == "draft" and nuggets_start_at(owner, 475)

    expect owner.post("{batch}/commit", `{}`).status() == 200 and nuggets_start_at(owner, 485)
  })
}

test "a write that asks for a dry run is refused, and a read isn't" with scenarios {
  with_server(() => {
    owner = log_in("olga")
    _ = open_chain(owner, one_sauce_chain)
    (draft, viewer) = (upload(owner, dearer_nuggets), hire(owner, "val", "viewer"))
    before = (owner.get("/restaurants").body, owner.get("/batches").body)
    marked_up = `{"name":"air","equipment":["fryer"],"excluded":[],"markup_percent":50}`
    for (client, status) in [(owner, 400), (viewer, 403), (anonymous(), 401)] {
      replies = [
        client.put("/restaurants/air?dry_run=true", marked_up),
        client.delete("/restaurants/air?dry_run=true"),
        client.post("/batches?dry_run=true", `{"title":"Spring","changes":[]}`),
        client.delete("{draft}?dry_run=true"),
        client.call("DELETE", "/restaurants/air", `{"dry_run":true}`),
      ]
      expect replies.all(reply => reply.status() == status)
    }

    expect (owner.get("/restaurants").body, owner.get("/batches").body) == before
    expect owner.get("/restaurants?dry_run=true").status() == 200
  })
}

test "an empty query or object is taken, however it's written" with scenarios {
  with_server(() => {
    owner = log_in("olga")
    _ = open_chain(owner, one_sauce_chain)
    expect owner.post("{upload(owner, "[]")}/commit?", `{}`, :form).status() == 200
    expect owner.call("DELETE", upload(owner, "[]"), " \{ }\n").status() == 204
    expect owner.call("DELETE", "/restaurants/air?&", `{}`).status() == 204
  })
}

const stray_queries: List<Text> = [
  "dry_run=true", "limit=1", "id=main", "x", "x=", "=1", "&x", "%zz",
]

const stray_bodies: List<Text> = ["air", "null", "[]", `""`, " ", `{`, `{}{}`, `{"":{}}`]

// Adds a query, a field or a body that no write takes.
fn with_stray_input(call: Call, edit rng: random.Rng) -> Call {
  match rng.below(3) {
    0 => Call { ..call, path: "{call.path}?{stray_queries[rng.below(stray_queries.size)]}" }
    1 => Call { ..call, body: stray_bodies[rng.below(stray_bodies.size)] }
    else => {
      pieces = (if call.body.is_empty() { `{}` } else { call.body[..] }).split('{').list()
      at = 1 + rng.below(pieces.size - 1)  // The field goes in any one of the body's objects.
      body = pieces[..at].join(`{`) + `{"dry_run":true,` + pieces[at..].join(`{`)
      Call { ..call, body: body.replace(",}", "}") }
    }
  }
}

test "any write with a query or a body that it doesn't take gets 400, and does nothing" (seed: u64)
    with scenarios {
  set_time_limit(5m)
  with_server(() => {
    owner = log_in("olga")
    var rng = random.new(seed), plain = Chain {}, paths = List<Text>()
    for _ in 0..40 {
      action = plain.random_action(edit rng)
      before = (owner.get("/restaurants").body, owner.get("/batches").body)
      expect with_stray_input(request_for(owner, action, paths), edit rng).send().status() == 400
      expect (owner.get("/restaurants").body, owner.get("/batches").body) == before
      _ = take_step(owner, action, edit plain, edit paths)
    }
  })
}
