import json
import server/scenarios { Reply, TestClient }
import ../helpers/family { record_family, record_performer }
import ../helpers/requests { enter, invitation, reread }
import ../helpers/scenes { logged_in, new_relative, set_clock, with_server }
import ../helpers/setups { send_mamadou_to_kita }

with scenarios

test "a relative records a place, and a road that's the same both ways" {
  with_server(() => {
    awa = new_relative(logged_in("elder"), "awa")
    expect set_kita(awa, 180).status() == 200
    expect awa.put("/roads/kita/kayes", `{"minutes":420}`).text_at("error") == "unknown_place"
    expect awa.put("/places/kayes", `{"name":"Kayes","minutes_from_home":600}`).status() == 200
    expect awa.get("/places").int_at("kayes.minutes_from_home") == 600

    expect awa.put("/roads/kita/kayes", `{"minutes":420}`).status() == 200
    expect awa.put("/roads/kayes/kita", `{"minutes":400}`).status() == 200
    expect awa.get("/roads").body == `[{"from":"kayes","to":"kita","minutes":400}]`
    expect awa.put("/roads/kita/kita", `{"minutes":5}`).text_at("error") == "same_place"
    expect awa.put("/roads/kita/kayes", `{"minutes":-1}`).status() == 400
  })
}

fn set_kita(client: TestClient, minutes: Int, name: Str = "Kita") -> Reply {
  client.put(
    "/places/kita",
    json.object().put("name", name).put("minutes_from_home", minutes).finish(),
  )
}

fn changes_departure(reply: Reply, ids: [Text]) -> Bool {
  reply.status() == 403
    and reply.text_at("error") == "changes_departure"
    and reply.json_at("about") == json.encode(ids)
}

fn confirmed(client: TestClient, place: Str, starts: Str, ends: Str) -> Text {
  entered = enter(client, invitation(place, starts, ends))
  expect entered.text_at("status") == "confirmed"
  entered.text_at("id")
}

test "only the elder makes a journey so long that a confirmed party should have left" {
  with_server(() => {
    elder = record_family(["mamadou"])
    awa = new_relative(elder, "awa")
    wedding = confirmed(awa, "kita", "14:00", "16:00")
    set_clock("09:00")
    expect changes_departure(set_kita(awa, 360), [wedding])
    expect awa.get("/places").int_at("kita.minutes_from_home") == 180

    expect set_kita(awa, 299).body == `{"name":"Kita","minutes_from_home":299,"affects":[]}`
    expect set_kita(elder, 360).json_at("affects") == json.encode([wedding])
    expect awa.get("/places").json_at("kita") == `{"name":"Kita","minutes_from_home":360}`
    expect reread(awa, wedding).text_at("status") == "confirmed"
  })
}

test "a relative can't make a party that has left count as being at home" {
  with_server(() => {
    awa = new_relative(record_family(["mamadou"]), "awa")
    wedding = confirmed(awa, "kita", "14:00", "16:00")
    set_clock("11:30")
    expect changes_departure(set_kita(awa, 120), [wedding])
    expect set_kita(awa, 170).json_at("affects") == "[]"
    expect set_kita(awa, 170, name: "Kita town").json_at("affects") == "[]"
  })
}

test "the place of a ceremony that's over still counts for the party that comes on from it" {
  with_server(() => {
    elder = send_mamadou_to_kita()
    awa = new_relative(elder, "awa")
    next = confirmed(awa, "kangaba", "16:00", "18:00")
    set_clock("13:00")

    // He's on the direct road, unless Kita is near enough for him to be home by 14:00.
    expect changes_departure(set_kita(awa, 120), [next])
    expect set_kita(awa, 121).json_at("affects") == "[]"
    expect set_kita(elder, 120).json_at("affects") == json.encode([next])
  })
}

test "the parties that a place affects are listed by their start, and then in order of entry" {
  with_server(() => {
    elder = record_family(["mamadou"])
    awa = new_relative(elder, "awa")
    record_performer(elder, "tata", `{"name":"Tata","knows":["keita"]}`)
    late = confirmed(awa, "kita", "17:00", "19:00")
    longer = invitation("kita", "14:00", "17:00")
    in_order = [enter(awa, longer).text_at("id"), confirmed(awa, "kita", "14:00", "16:00"), late]
    set_clock("09:00")
    expect changes_departure(set_kita(awa, 600), in_order)
    expect set_kita(elder, 600).json_at("affects") == json.encode(in_order)
  })
}

test "too little time between two ceremonies is refused first, even for the elder" {
  with_server(() => {
    elder = record_family(["mamadou"])
    _ = confirmed(elder, "kita", "14:00", "16:00")
    _ = confirmed(elder, "bamako", "19:00", "21:00")
    set_clock("09:00")
    for client in [new_relative(elder, "awa"), elder] {
      expect set_kita(client, 360).text_at("error") == "double_booked"
    }
  })
}
