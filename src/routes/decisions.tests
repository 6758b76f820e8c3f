import json
import server/scenarios { Reply, TestClient, day, move_clock }
import ../scenes { give_up, invitation, new_relative, record_family, with_server }

with scenarios

// It asks for more singers than the family has, so only the elder can confirm it.
fn enter_grand_wedding(elder: TestClient, place: Str, from: Int, to: Int) -> Text {
  body = invitation(place, 6, from, to).put("patron", "keita").put("singers", 20)
  elder.post("/engagements", body.finish()).text_at("id")
}

fn send(client: TestClient, id: Str, party: Str) -> Reply {
  client.post("/decisions", "\{\"parties\":\{{json.quote(id)}:{party}}}")
}

const mamadou_alone = `{"reciters":{"keita":"mamadou"}}`

test "the elder can send a small party, and nobody else can change or give it up" {
  with_server(() => {
    elder = record_family()
    awa = new_relative(elder, "awa")
    id = enter_grand_wedding(elder, "kita", 10, 14)
    expect send(awa, id, mamadou_alone).status() == 403
    expect send(elder, id, mamadou_alone).text_at("0.lead") == "mamadou"
    expect awa.get("/engagements?performer=mamadou").text_at("engagements.0.id") == id
    expect awa.get("/engagements?performer=ami").int_at("engagements.size") == 0

    expect awa.post("/engagements/{id}/withdraw", "").text_at("error") == "needs_elder"
    expect give_up(awa, id).status() == 403
    expect awa.get("/engagements/{id}").text_at("status") == "confirmed"
    expect give_up(elder, id).text_at("0.status") == "given_up"
    expect send(elder, id, mamadou_alone).text_at("error") == "closed"
  })
}

test "not even the elder can send an unfit party" {
  with_server(() => {
    elder = record_family()
    id = enter_grand_wedding(elder, "kita", 10, 14)
    cases = [
      (`{"reciters":{}}`, "no_reciter"),
      (`{"reciters":{"keita":"sira"}}`, "not_recognized"),
      (`{"reciters":{"keita":"nobody"}}`, "unknown_performer"),
      (`{"reciters":{"keita":"mamadou","traore":"kandia"}}`, "lineage_not_required"),
      (`{"reciters":{"keita":"mamadou"},"singers":["balla"]}`, "does_not_sing"),
      (`{"reciters":{"keita":"mamadou"},"musicians":["ami"]}`, "does_not_play"),
      (`{"reciters":{"keita":"mamadou"},"singers":["ami","ami"]}`, "seated_twice"),
      (`{"reciters":{"keita":"mamadou"},"learner":"mamadou"}`, "seated_twice"),
    ]

    for (party, code) in cases { expect send(elder, id, party).text_at("error") == code }
    expect elder.get("/engagements/{id}").text_at("status") == "waiting"
  })
}

test "nobody is sent where they can't arrive in time, even by a change to the roads" {
  with_server(() => {
    elder = record_family()
    expect send(elder, enter_grand_wedding(elder, "bamako", 8, 10), mamadou_alone).status() == 200
    too_soon = enter_grand_wedding(elder, "kita", 12, 14)
    expect send(elder, too_soon, mamadou_alone).text_at("error") == "double_booked"
    expect send(elder, enter_grand_wedding(elder, "kita", 13, 14), mamadou_alone).status() == 200

    expect elder.put("/roads/bamako/kita", `{"minutes":181}`).text_at("error") == "double_booked"
    expect elder.put("/places/kita", `{"name":"Kita","minutes_from_home":181}`).status() == 409
    expect elder.get("/roads").body == "[]"
  })
}

test "a recognition stays while a party depends on it, and what's over can't be changed" {
  with_server(() => {
    elder = record_family()
    id = enter_grand_wedding(elder, "kita", 10, 14)
    expect send(elder, id, mamadou_alone).status() == 200
    refused = elder.put("/performers/mamadou", `{"name":"Mamadou"}`)
    expect refused.json_at("about") == json.encode([id, "mamadou", "keita"])

    move_clock(day * 6)
    expect elder.put("/performers/mamadou", `{"name":"Mamadou"}`).status() == 200
    expect give_up(elder, id).text_at("error") == "is_over"
  })
}
