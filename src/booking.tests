import json
import tasks
import server/scenarios { Reply, TestClient, day, move_clock }
import ./scenes { enter, give_up, invitation, new_relative, record_family, with_server }

with scenarios

fn keita_wedding(place: Str, date: Int, from: Int, to: Int) -> json.Writer {
  invitation(place, date, from, to).put("lineages", ["keita"])
}

fn status_of(client: TestClient, entered: Reply) -> Text {
  client.get("/engagements/{entered.text_at("id")}").text_at("status")
}

test "an invitation gets a party at once, if there's time to travel" {
  with_server(() => {
    awa = new_relative(record_family(), "awa")
    first = enter(awa, keita_wedding("bamako", 6, 8, 10))
    expect first.text_at("lead") == "mamadou"
    expect first.json_at("party.singers") == `["ami"]`
      and first.json_at("party.musicians") == `["balla"]`

    too_soon = enter(awa, keita_wedding("kita", 6, 12, 14))
    expect too_soon.json_at("obstacle.short") == `{"lineages":["keita"],"singers":0,"musicians":1}`
    expect enter(awa, keita_wedding("kita", 6, 13, 14)).text_at("status") == "confirmed"
    expect enter(awa, keita_wedding("kita", 1, 12, 14)).text_at("obstacle.reason") == "too_late"
  })
}

test "a waiting invitation is booked when people are freed or recognized" {
  with_server(() => {
    elder = record_family()
    entered = [0, 1, 2].map(_ => enter(elder, keita_wedding("kita", 6, 10, 14).put("musicians", 0)))
    expect give_up(elder, entered[0].text_at("id")).status() == 200
    expect status_of(elder, entered[1]) == "confirmed" and status_of(elder, entered[2]) == "waiting"

    kandia = `{"name":"Kandia","sings":true,"knows":["keita"]}`
    expect elder.put("/performers/kandia", kandia).status() == 200
    expect status_of(elder, entered[2]) == "confirmed"
  })
}

test "people who are called back from a journey aren't booked until they can be home" {
  with_server(() => {
    elder = record_family()
    far = enter(elder, keita_wedding("kita", 1, 13, 20))
    move_clock(4h)
    expect give_up(elder, far.text_at("id")).status() == 200
    expect enter(elder, keita_wedding("bamako", 1, 16, 17)).text_at("status") == "waiting"
    expect enter(elder, keita_wedding("bamako", 1, 17, 18)).text_at("status") == "confirmed"
  })
}

test "when relatives enter clashing invitations at once, only one gets the reciter" {
  with_server(() => {
    elder = record_family()
    relatives = [elder, new_relative(elder, "awa"), new_relative(elder, "ali")]
    replies = simulate(only: [], () => {
      tasks.map_index(3, i => enter(relatives[i], keita_wedding("kita", 6, 10, 14)))
    })

    expect replies.count(reply => reply.text_at("status") == "confirmed") == 1
  })
}

test "learners take turns, and attending never qualifies one to lead" {
  with_server(() => {
    elder = record_family()
    expect elder.put("/performers/tata", `{"name":"Tata","learning":["keita"]}`).status() == 200
    for date in 2..=13 {
      learner = enter(elder, keita_wedding("kita", date, 10, 14)).text_at("party.learner")
      expect learner == if date % 2 == 0 { "sira" } else { "tata" }
    }

    expect elder.get("/performers/sira/attendance").body == "\{}"
    move_clock(day * 14)
    expect elder.get("/performers/sira/attendance").int_at("keita") == 6

    expect elder.put("/performers/mamadou", `{"name":"Mamadou"}`).status() == 200
    entered = enter(elder, keita_wedding("kita", 20, 10, 14))
    expect entered.json_at("obstacle.short.lineages") == `["keita"]`

    expect elder.put("/performers/sira", `{"name":"Sira","knows":["keita"]}`).status() == 200
    expect elder.get("/engagements/{entered.text_at("id")}").text_at("lead") == "sira"
  })
}

test "freed people go to the patron of highest rank, whoever asked first" {
  with_server(() => {
    elder = record_family()
    expect elder.put("/patrons/cousin", `{"name":"C","rank":2,"lineages":["keita"]}`).status()
      == 200
    booked = enter(elder, keita_wedding("kita", 6, 10, 14))
    stranger = enter(elder, keita_wedding("kita", 6, 10, 14))
    second = enter(elder, invitation("kita", 6, 10, 14).put("patron", "cousin"))
    first = enter(elder, invitation("kita", 6, 10, 14).put("patron", "keita"))
    expect status_of(elder, booked) == "confirmed"

    expect give_up(elder, booked.text_at("id")).status() == 200
    expect [stranger, second, first].map(it => status_of(elder, it))
      == ["waiting", "waiting", "confirmed"]
  })
}

test "a patron's waiting invitation holds up a clashing one, until it's settled" {
  with_server(() => {
    elder = record_family()
    patron = enter(elder, invitation("kita", 6, 10, 14).put("patron", "keita").put("singers", 3))
    stranger = enter(elder, keita_wedding("bamako", 6, 16, 18))
    expect stranger.text_at("obstacle.engagement") == patron.text_at("id")
    expect enter(elder, keita_wedding("bamako", 7, 16, 18)).text_at("status") == "confirmed"

    expect elder.post("/engagements/{patron.text_at("id")}/withdraw", "").status() == 200
    expect status_of(elder, stranger) == "confirmed"
  })
}

test "a patron whose lineage nobody knows holds nothing up" {
  with_server(() => {
    elder = record_family()
    expect elder.put("/lineages/sissoko", `{"family":"Sissoko"}`).status() == 200
    body = invitation("kita", 6, 10, 14).put("patron", "keita").put("lineages", ["sissoko"])
    expect enter(elder, body).text_at("status") == "waiting"
    expect enter(elder, keita_wedding("kita", 6, 10, 14)).text_at("status") == "confirmed"
  })
}
