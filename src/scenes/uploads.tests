// Uploading, listing and discarding drafts, and why a batch is refused outright.
import json
import server/scenarios { TestClient, kill, start }
import ../catalog { Group, Item, Option }
import ../changes { Change, Target }
import ../main { with_server }
import ../samples { opening_changes }
import ./fixtures { full_kitchen, one_sauce_chain }
import ./requests { hire, log_in, open_chain, set_up, try_upload, upload, upload_request }

test "an editor uploads a draft, and can discard it" with scenarios {
  with_server(() => {
    owner = log_in("olga")
    (editor, viewer) = (hire(owner, "eve", "editor"), hire(owner, "val", "viewer"))
    set_up(owner, "main", full_kitchen)
    expect try_upload(viewer, opening_changes).status() == 403
    batch = upload(editor, opening_changes)

    kill()
    start([])
    expect viewer.get(batch).text_at("status") == "draft"
    expect viewer.get("{batch}/catalog").text_at("items.0.id") == "bbq"
    expect viewer.get("/batches").int_at("batches.size") == 1
    expect viewer.delete(batch).status() == 403
    expect editor.delete(batch).status() == 204
    expect viewer.get("{batch}/catalog").status() == 404
  })
}

test "a batch that can't be applied is refused with the reason" with scenarios {
  with_server(() => {
    owner = log_in("olga")
    unknown = try_upload(owner, `[{"op":"remove_item","id":"bbq"}]`)
    expect unknown.status() == 422 and unknown.text_at("message") == "There's no item bbq."
    looped = try_upload(owner, opening_changes.replace(`"BBQ"`, `"BBQ","groups":["sauce"]`))
    expect looped.text_at("message") == "Item bbq is one of its own choices."
    expect try_upload(owner, opening_changes.replace(`"min":1`, `"min":3`)).status() == 400
    expect try_upload(owner, opening_changes.replace("requires", "require")).status() == 400
    expect owner.get("/batches").int_at("batches.size") == 0
  })
}

fn why_refused(client: TestClient, changes: [Change]) -> Text {
  refused = try_upload(client, json.encode(changes))
  expect refused.status() == 422 and refused.text_at("error") == "bad_batch"
  refused.text_at("message")
}

test "a batch that removes a group in use is told which item uses it" with scenarios {
  with_server(() => {
    owner = log_in("olga")
    _ = open_chain(owner, one_sauce_chain)
    removal = Change.remove_group(Target { id: "sauce" })
    dippers = Item { id: "dippers", name: "Dippers", groups: ["sauce"] }
    expect why_refused(owner, [removal]) == "Item nuggets still uses group sauce."
    expect why_refused(owner, [removal, :put_item(dippers)])
      == "Item dippers still uses group sauce."
    expect try_upload(owner, json.encode([removal, :remove_item(Target { id: "nuggets" })]))
        .status()
      == 201

    expect why_refused(owner, [:remove_group(Target { id: "dip" })]) == "There's no group dip."
    expect why_refused(owner, [:put_item(Item { ..dippers, groups: ["dip"] })])
      == "There's no group dip."
  })
}

test "only the last version of a group that's sent has to name items that exist" with scenarios {
  with_server(() => {
    owner = log_in("olga")
    _ = open_chain(owner, one_sauce_chain)
    (bbq, ranch) = (Option { item: "bbq" }, Option { item: "ranch" })
    sauce = Group { id: "sauce", name: "Sauce", min: 1, max: 1, options: [bbq] }
    only_bbq = Change.put_group(sauce)
    with_ranch = Change.put_group(Group { ..sauce, options: [bbq, ranch] })
    expect why_refused(owner, [with_ranch]) == "There's no item ranch."
    expect try_upload(owner, json.encode([with_ranch, only_bbq])).status() == 201
    expect why_refused(owner, [only_bbq, with_ranch]) == "There's no item ranch."
  })
}

test "there are at most 50 drafts" with scenarios {
  with_server(() => {
    owner = log_in("olga")
    for _ in 0..50 { expect try_upload(owner, "[]").status() == 201 }
    expect try_upload(owner, "[]").text_at("error") == "too_many_drafts"
  })
}

test "batches are paged, newest first" with scenarios {
  with_server(() => {
    owner = log_in("olga")
    opening = open_chain(owner, one_sauce_chain)
    for title in ["A", "B"] {
      expect upload_request(owner, "[]", title: title).send().status() == 201
    }

    first = owner.get("/batches?limit=2")
    expect first.int_at("batches.size") == 2
    expect first.text_at("batches.0.title") == "B" and first.text_at("batches.1.title") == "A"
    rest = owner.get("/batches?limit=2&from={first.text_at("next")}")
    expect rest.int_at("batches.size") == 1 and not rest.body.contains(`"next"`)
    expect "/batches/{rest.text_at("batches.0.id")}" == opening
    expect rest.text_at("batches.0.status") == "latest"
  })
}

test "a title has up to 80 characters, and isn't blank" with scenarios {
  with_server(() => {
    owner = log_in("olga")
    titles: List<Text> = ["é".repeat(80), "é".repeat(81), "   "]
    replies = titles.map(title => upload_request(owner, "[]", title: title).send())
    expect replies.map(reply => reply.status()) == [201, 400, 400]
  })
}
