// Logging in, and the accounts that the owner manages.
import server/scenarios { Reply, anonymous, kill, start }
import ../main { with_server }
import ./fixtures { full_kitchen, no_fryer }
import ./requests { add_account, hire, log_in, try_set_up }

test "only the owner manages accounts, and a removed account loses its access" with scenarios {
  with_server(() => {
    owner = log_in("olga")
    manager = hire(owner, "max", "manager")
    expect add_account(manager, "eve", "viewer").status() == 403
    expect add_account(owner, "max", "viewer").status() == 409
    expect add_account(owner, "otto", "owner").status() == 400
    expect try_set_up(manager, "main", full_kitchen).status() == 201
    expect try_set_up(hire(owner, "ed", "editor"), "main", no_fryer).status() == 403

    accounts = owner.get("/accounts")
    expect accounts.text_at("accounts.1.role") == "manager"
    expect owner.delete("/accounts/{accounts.text_at("accounts.0.id")}").status() == 403
    expect owner.delete("/accounts/{accounts.text_at("accounts.1.id")}").status() == 204
    expect manager.get("/restaurants/main").status() == 401
  })
}

fn account_names(page: Reply) -> List<Text> {
  List.filled_by(page.int_at("accounts.size"), at => page.text_at("accounts.{at}.name"))
}

test "accounts are paged, in the order that they were added" with scenarios {
  with_server(() => {
    owner = log_in("olga")
    for name in ["bob", "ann"] { expect add_account(owner, name, "viewer").status() == 201 }
    first = owner.get("/accounts?limit=2")
    expect account_names(first) == ["olga", "bob"]
    second = owner.get("/accounts?limit=2&from={first.text_at("next")}")
    expect account_names(second) == ["ann"] and not second.body.contains("next")
    expect not owner.get("/accounts?limit=3").body.contains("next")
    for limit in [0, 201] { expect owner.get("/accounts?limit={limit}").status() == 400 }

    for number in 4..=51 {
      expect add_account(owner, "kiosk{number}", "viewer").status() == 201
    }

    full = owner.get("/accounts")
    expect full.int_at("accounts.size") == 50
    expect account_names(owner.get("/accounts?from={full.text_at("next")}")) == ["kiosk51"]
  })
}

test "accounts are paged without a gap, if one at a page's edge is removed" with scenarios {
  with_server(() => {
    owner = log_in("olga")
    ids = ["bob", "ann", "cyd"].map(name => add_account(owner, name, "viewer").text_at("id"))
    rest = "/accounts?from={owner.get("/accounts?limit=2").text_at("next")}"
    expect owner.delete("/accounts/{ids[0]}").status() == 204
    expect account_names(owner.get(rest)) == ["ann", "cyd"]
    expect owner.delete("/accounts/{ids[1]}").status() == 204
    expect account_names(owner.get(rest)) == ["cyd"]
  })
}

test "a new password replaces the one that the owner chose" with scenarios {
  with_server(() => {
    editor = hire(log_in("olga"), "eve", "editor")
    passwords = `{"old_password":"eve password","new_password":"something-secret"}`
    expect editor.post("/password", passwords).status() == 200
    expect anonymous().post("/login", "name=eve&password=eve+password", :form).status() == 401
    expect anonymous().post("/login", "name=eve&password=something-secret", :form).status() == 200
  })
}

test "logging out ends one login, and removing the account ends them all" with scenarios {
  with_server(() => {
    owner = log_in("olga")
    id = add_account(owner, "val", "viewer").text_at("id")
    logins = [log_in("val"), log_in("val")]
    expect logins[0].post("/logout", "").status() == 204
    expect logins.map(it => it.get("/restaurants").status()) == [401, 200]

    kill()
    start([])
    expect logins.map(it => it.get("/restaurants").status()) == [401, 200]
    expect owner.delete("/accounts/{id}?dry_run=true").status() == 204  // It ignores the query.
    expect logins.map(it => it.get("/restaurants").status()) == [401, 401]
    expect hire(owner, "val", "viewer").get("/restaurants").status() == 200
  })
}
