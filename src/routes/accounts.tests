import json
import server/scenarios { anonymous, send_sigterm, start }
import ../helpers/scenes { account_id, logged_in, new_relative, with_server }

with scenarios

test "a relative reads the records, but can't change them or manage accounts" {
  with_server(() => {
    awa = new_relative(logged_in("elder"), "awa")
    expect awa.get("/lineages").status() == 200
    expect awa.put("/lineages/keita", `{"family":"Keïta"}`).status() == 403
    expect awa.post("/relatives", `{"name":"ali","password":"ali password"}`).status() == 403
    expect awa.delete("/relatives/{account_id("elder")}").status() == 403
  })
}

test "a removed relative is signed out" {
  with_server(() => {
    elder = logged_in("elder")
    awa = new_relative(elder, "awa")
    expect elder.get("/relatives").int_at("size") == 2
    expect elder.delete("/relatives/{account_id("awa")}").status() == 204
    expect awa.get("/lineages").status() == 401
    expect elder.delete("/relatives/nobody").status() == 404
  })
}

test "a relative can choose a new password" {
  with_server(() => {
    awa = new_relative(logged_in("elder"), "awa")
    change = `{"old_password":"awa password","password":"only-awa-knows"}`
    expect awa.post("/password", change).status() == 200
    expect anonymous().post("/login", "name=awa&password=awa+password", :form).status() == 401
    expect anonymous().post("/login", "name=awa&password=only-awa-knows", :form).status() == 200
  })
}

test "a password that's too short or too long is refused in words that say the limit" {
  (password, limit) = each(("short", "8"), ("x".repeat(5_000), "4096"))
  with_server(() => {
    account = json.object().put("name", "awa").put("password", password).finish()
    refused = logged_in("elder").post("/relatives", account)
    expect refused.text_at("error") == "bad_password"
    expect refused.text_at("message").contains(limit) and not refused.contains("about")
  })
}

test "a new elder can close the last one's account, but not their own" {
  with_server(() => {
    former = logged_in("elder")
    send_sigterm()
    start(["ELDER_NAME=heir", "ELDER_PASSWORD=heir password"])
    heir = logged_in("heir")
    expect heir.delete("/relatives/{account_id("heir")}").status() == 409
    expect heir.delete("/relatives/{account_id("elder")}").status() == 204
    expect former.get("/lineages").status() == 401
  })
}
