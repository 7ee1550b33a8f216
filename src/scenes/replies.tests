// Reading the server's replies.
import json
import server/scenarios { Reply, TestClient }
import ../menu { Menu }
import ../names { Id }

// Returns the path of the batch that a restaurant's kiosks show.
pub fn live_batch(client: TestClient, restaurant: Str) -> Text {
  "/batches/{client.get("/restaurants/{restaurant}/menu").text_at("batch")}"
}

pub fn menu_at(client: TestClient, id: Str) -> Menu {
  json.decode_strict<Menu>(client.get("/restaurants/{id}/menu").json_at("menu"))
}

// Each item, with its price and its starting price.
pub fn front_page(client: TestClient, id: Str) -> List<(Text, Int, Int)> {
  menu_at(client, id).listed.map(it => (it.item, it.price_cents, it.starting_cents))
}

pub fn unknown_equipment(reply: Reply) -> List<(Id, Id)> {
  if not reply.contains("unknown_equipment") { return [] }
  List.filled_by(reply.int_at("unknown_equipment.size"), at => {
    entry = "unknown_equipment.{at}"
    (Id(reply.text_at("{entry}.equipment")), Id(reply.text_at("{entry}.item")))
  })
}

// The reply has just these entries' names in the field, which it leaves out if there are none.
pub fn expect_names(reply: Reply, field: Str, entries: [Text]) {
  if entries.is_empty() {
    expect not reply.body.contains("\"{field}")
  } else {
    expect reply.json_at(field) == "[{entries.join(",")}]"
  }
}
