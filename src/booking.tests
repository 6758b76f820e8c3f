// What the service books by itself.
import tasks
import server/scenarios
import ./helpers/family { record_family, record_patron, record_performer }
import ./helpers/requests { decide, enter, invitation, reread }
import ./helpers/scenes { new_relative, with_server }

with scenarios

test "an invitation gets a party at once, if there's time to travel" {
  with_server(() => {
    awa = new_relative(record_family(), "awa")
    first = enter(awa, invitation("bamako", "08:00", "10:00", date: 6, singers: 1, musicians: 1))
    expect first.text_at("lead") == "mamadou"
    expect first.json_at("party.singers") == `["ami"]`
      and first.json_at("party.musicians") == `["fode"]`

    too_soon = enter(awa, invitation("kita", "12:00", "14:00", date: 6, singers: 1, musicians: 1))
    expect too_soon.json_at("obstacle.short") == `{"lineages":["keita"],"singers":0,"musicians":1}`
    expect enter(awa, invitation("kita", "13:00", "14:00", date: 6, singers: 1, musicians: 1))
        .text_at("status")
      == "confirmed"
    expect enter(awa, invitation("kita", "12:00", "14:00", date: 1, singers: 1, musicians: 1))
        .text_at("obstacle.reason")
      == "too_late"
  })
}

test "a waiting invitation is booked when people are freed or recognized" {
  with_server(() => {
    elder = record_family()
    ids = [0, 1, 2].map(_ => enter(elder, invitation("kita", date: 6, singers: 1)).text_at("id"))
    expect decide(elder, give_up: [ids[0]]).status() == 200
    expect reread(elder, ids[1]).text_at("status") == "confirmed"
    expect reread(elder, ids[2]).text_at("status") == "waiting"

    kandia = `{"name":"Kandia","sings":true,"knows":["keita"]}`
    record_performer(elder, "kandia", kandia)
    expect reread(elder, ids[2]).text_at("status") == "confirmed"
  })
}

test "when relatives enter clashing invitations at once, only one gets the reciter" {
  with_server(() => {
    elder = record_family(["mamadou"])
    relatives = [elder, new_relative(elder, "awa"), new_relative(elder, "ali")]
    replies = simulate(only: [], () => {
      tasks.map_index(3, i => enter(relatives[i], invitation("kita", date: 6)))
    })

    expect replies.count(reply => reply.text_at("status") == "confirmed") == 1
  })
}

test "freed people go to the patron of highest rank, whoever asked first" {
  with_server(() => {
    elder = record_family()
    record_patron(elder, "cousin", rank: 2)
    booked = enter(elder, invitation("kita", date: 6)).text_at("id")
    stranger = enter(elder, invitation("kita", date: 6)).text_at("id")
    second = enter(elder, invitation("kita", date: 6, patron: "cousin")).text_at("id")
    first = enter(elder, invitation("kita", date: 6, patron: "keita")).text_at("id")
    expect reread(elder, booked).text_at("status") == "confirmed"

    expect decide(elder, give_up: [booked]).status() == 200
    expect [stranger, second, first].map(it => reread(elder, it).text_at("status"))
      == ["waiting", "waiting", "confirmed"]
  })
}
