import random
import tasks
import server/scenarios { TestClient, day, kill, move_clock, start }
import ./helpers/family { record_family, record_patron, record_performer }
import ./helpers/replies { expect_ahead_of, is_behind, is_short }
import ./helpers/requests { decide, enter, invitation, proposals_for, reread, withdraw }
import ./helpers/scenes { new_relative, with_server }

with scenarios

test "an invitation gets a party at once, if there's time to travel" {
  with_server(() => {
    awa = new_relative(record_family(), "awa")
    first = enter(awa, invitation("bamako", "08:00", "10:00", date: 6, singers: 1, musicians: 1))
    expect first.text_at("lead") == "mamadou"
    expect first.json_at("party.singers") == `["ami"]`
      and first.json_at("party.musicians") == `["fode"]`

    too_soon = enter(awa, invitation("kita", "12:00", "14:00", date: 6, singers: 1, musicians: 1))
    expect too_soon.json_at("obstacle.short") == `{"lineages":["keita"],"singers":0,"musicians":1}`
    expect enter(awa, invitation("kita", "13:00", "14:00", date: 6, singers: 1, musicians: 1))
        .text_at("status")
      == "confirmed"
    expect enter(awa, invitation("kita", "12:00", "14:00", date: 1, singers: 1, musicians: 1))
        .text_at("obstacle.reason")
      == "too_late"
  })
}

test "a waiting invitation is booked when people are freed or recognized" {
  with_server(() => {
    elder = record_family()
    ids = [0, 1, 2].map(_ => enter(elder, invitation("kita", date: 6, singers: 1)).text_at("id"))
    expect decide(elder, give_up: [ids[0]]).status() == 200
    expect reread(elder, ids[1]).text_at("status") == "confirmed"
    expect reread(elder, ids[2]).text_at("status") == "waiting"

    kandia = `{"name":"Kandia","sings":true,"knows":["keita"]}`
    record_performer(elder, "kandia", kandia)
    expect reread(elder, ids[2]).text_at("status") == "confirmed"
  })
}

test "when relatives enter clashing invitations at once, only one gets the reciter" {
  with_server(() => {
    elder = record_family()
    relatives = [elder, new_relative(elder, "awa"), new_relative(elder, "ali")]
    replies = simulate(only: [], () => {
      tasks.map_index(3, i => enter(relatives[i], invitation("kita", date: 6)))
    })

    expect replies.count(reply => reply.text_at("status") == "confirmed") == 1
  })
}

test "learners take turns, and attending never qualifies one to lead" {
  with_server(() => {
    elder = record_family()
    record_performer(elder, "tata", `{"name":"Tata","learning":["keita"]}`)
    for date in 2..=13 {
      learner = enter(elder, invitation("kita", date: date)).text_at("party.learner")
      expect learner == if date % 2 == 0 { "sira" } else { "tata" }
    }

    expect elder.get("/performers/sira/attendance").body == "\{}"
    move_clock(day * 14)
    expect elder.get("/performers/sira/attendance").int_at("keita") == 6

    record_performer(elder, "mamadou", `{"name":"Mamadou"}`)
    entered = enter(elder, invitation("kita", date: 20))
    expect entered.json_at("obstacle.short.lineages") == `["keita"]`

    record_performer(elder, "sira", `{"name":"Sira","knows":["keita"]}`)
    expect reread(elder, entered.text_at("id")).text_at("lead") == "sira"
  })
}

test "freed people go to the patron of highest rank, whoever asked first" {
  with_server(() => {
    elder = record_family()
    record_patron(elder, "cousin", rank: 2)
    booked = enter(elder, invitation("kita", date: 6)).text_at("id")
    stranger = enter(elder, invitation("kita", date: 6)).text_at("id")
    second = enter(elder, invitation("kita", date: 6, patron: "cousin")).text_at("id")
    first = enter(elder, invitation("kita", date: 6, patron: "keita")).text_at("id")
    expect reread(elder, booked).text_at("status") == "confirmed"

    expect decide(elder, give_up: [booked]).status() == 200
    expect [stranger, second, first].map(it => reread(elder, it).text_at("status"))
      == ["waiting", "waiting", "confirmed"]
  })
}

test "a patron's waiting invitation holds up a clashing one, until it's settled" {
  with_server(() => {
    elder = record_family()
    patron = enter(elder, invitation("kita", date: 6, patron: "keita", singers: 3)).text_at("id")
    stranger = enter(elder, invitation("bamako", "16:00", "18:00", date: 6))
    expect stranger.text_at("obstacle.engagement") == patron
    expect enter(elder, invitation("bamako", "16:00", "18:00", date: 7)).text_at("status")
      == "confirmed"

    expect withdraw(elder, patron).status() == 200
    expect reread(elder, stranger.text_at("id")).text_at("status") == "confirmed"
  })
}

test "a patron whose lineage nobody knows holds nothing up" {
  with_server(() => {
    elder = record_family()
    expect elder.put("/lineages/sissoko", `{"family":"Sissoko"}`).status() == 200
    body = invitation("kita", date: 6, patron: "keita", lineages: ["sissoko"])
    expect enter(elder, body).text_at("status") == "waiting"
    expect enter(elder, invitation("kita", date: 6)).text_at("status") == "confirmed"
  })
}

// Both are patrons of rank 1. The Keïta ask first, for more singers than there are. The Traoré then
// ask for the same hours.
fn enter_keita_then_traore(elder: TestClient, relative: TestClient? = none) -> (Text, Text) {
  record_patron(elder, "traore", rank: 1, lineages: ["traore"])
  client = relative else elder
  keita = enter(client, invitation(patron: "keita", singers: 2, musicians: 1)).text_at("id")
  traore = enter(client, invitation(patron: "traore", singers: 1, musicians: 1))
  expect is_behind(traore, keita)
  (keita, traore.text_at("id"))
}

test "between patrons of equal rank, the later waits for the elder to decide on the earlier" {
  with_server(() => {
    elder = record_family(["ami"])
    record_performer(elder, "mamadou", `{"name":"Mamadou","plays":true,"knows":["keita","traore"]}`)
    (keita, traore) = enter_keita_then_traore(elder, new_relative(elder, "awa"))
    expect is_short(reread(elder, keita))

    offered = proposals_for(elder, keita)
    expect offered.int_at("proposals.size") == 1
    expect offered.json_at("proposals.0.decision.parties.{keita}")
      == `{"reciters":{"keita":"mamadou"},"singers":["ami"],"musicians":["mamadou"]}`

    expect elder.post("/decisions", offered.json_at("proposals.0.decision")).status() == 200
    expect reread(elder, keita).text_at("status") == "confirmed"
    expect is_short(reread(elder, traore))
  })
}

test "the order of equals outlasts a restart, and a withdrawal frees the later" {
  with_server(() => {
    elder = record_family(["mamadou", "ami", "fode"])
    (keita, traore) = enter_keita_then_traore(elder)
    kill()
    start([])
    expect is_behind(reread(elder, traore), keita)

    expect withdraw(elder, keita).status() == 200
    expect reread(elder, traore).text_at("status") == "confirmed"
    expect reread(elder, traore).text_at("lead") == "mamadou"
  })
}

test "a patron's second invitation waits behind their first" {
  with_server(() => {
    elder = record_family(["mamadou", "ami", "fode"])
    first = enter(elder, invitation(patron: "keita", singers: 2)).text_at("id")
    expect is_behind(enter(elder, invitation(patron: "keita")), first)
  })
}

test "a new singer goes to the earlier of two equals" {
  with_server(() => {
    elder = record_family(["mamadou", "ami", "fode"])
    (keita, traore) = enter_keita_then_traore(elder)
    record_performer(elder, "kandia", `{"name":"Kandia","sings":true}`)
    expect reread(elder, keita).text_at("status") == "confirmed"
    expect reread(elder, keita).json_at("party.singers") == `["ami","kandia"]`
    expect is_short(reread(elder, traore))
  })
}

test "an equal's invitation that doesn't clash isn't held up" {
  with_server(() => {
    elder = record_family(["mamadou", "ami", "fode"])
    (keita, traore) = enter_keita_then_traore(elder)
    expect enter(elder, invitation("bamako", "14:00", "16:00", patron: "traore")).text_at("status")
      == "confirmed"
    expect is_behind(reread(elder, traore), keita)
  })
}

test "the elder can book the later of two equals, and no proposal then gives it up" {
  with_server(() => {
    elder = record_family(["mamadou", "ami", "fode"])
    (keita, traore) = enter_keita_then_traore(elder)
    expect decide(elder, [(traore, `{"reciters":{"traore":"mamadou"}}`)]).status() == 200
    expect reread(elder, traore).text_at("status") == "confirmed"
    expect reread(elder, keita).text_at("status") == "waiting"
    expect proposals_for(elder, keita).int_at("proposals.size") == 0
  })
}

test "lowering the earlier patron's rank frees the later" {
  with_server(() => {
    elder = record_family(["mamadou", "ami", "fode"])
    (keita, traore) = enter_keita_then_traore(elder)
    record_patron(elder, "keita", rank: 2)
    expect reread(elder, traore).text_at("status") == "confirmed"
    expect reread(elder, keita).text_at("status") == "waiting"
  })
}

test "a host who isn't a patron holds nothing up" {
  with_server(() => {
    elder = record_family(["mamadou", "ami", "fode"])
    expect is_short(enter(elder, invitation(singers: 2)))
    expect enter(elder, invitation(lineages: ["traore"])).text_at("status") == "confirmed"
  })
}

// What a test remembers of a two-hour ceremony that it entered.
data Asked { id: Text, patron: Text?, hour: Int, status: Text = "waiting" }

// Returns the positions of the waiting patrons' invitations that have to be served before the one
// at `later`, in their turn. It goes by the order of `asked`, and not by the service's ids.
fn all_ahead_of(later: Int, asked: [Asked], ranks: Map<Text, Int>) -> List<Int> {
  line = List.filled_by(asked.size, i => i).sorted_by(i => {
    if asked[i].patron is some(patron) { ranks[patron] } else { Int.max_value() }
  })

  var ahead = List<Int>()
  for i in line {
    if i == later { break }
    clashes = (asked[i].hour - asked[later].hour).abs() < 2
    if clashes and asked[i].patron is not none and asked[i].status == "waiting" { ahead.push(i) }
  }

  ahead
}

test "whatever the family does, an invitation is held up by just those that come before it" (
  seed: u64,
) {
  with_server(() => {
    elder = record_family(["mamadou", "ami", "fode"])
    record_patron(elder, "traore", rank: 1, lineages: ["traore"])
    patrons: List<Text> = ["keita", "traore"]
    var rng = random.new(seed), asked = List<Asked>(), ranks = Map.of(patrons, id => (id, 1))
    for step in 0..12 {
      match if asked.is_empty() { 0 } else { rng.below(8) } {
        0..=4 => {
          (patron, hour) = (patrons.get(rng.below(3)), 9 + rng.below(4))
          body = invitation(
            "bamako",
            "{hour}:00",
            "{hour + 2}:00",
            patron: patron,
            lineages: ["keita"],
            singers: 1 + rng.below(3),
            musicians: 1,
          )
          asked.push(Asked { id: enter(elder, body).text_at("id"), patron, hour })
        }
        5 => {
          chosen = asked[rng.below(asked.size)]
          id = chosen.id
          if chosen.status == "waiting" { expect withdraw(elder, id).status() == 200 }

          if chosen.status == "confirmed" { expect decide(elder, give_up: [id]).status() == 200 }
        }
        6 => {
          id = patrons[rng.below(2)]
          ranks[id] = 1 + rng.below(2)
          record_patron(elder, id, ranks[id], [id])
        }
        else => {
          record_performer(elder, "singer-{step}", `{"name":"A singer","sings":true}`)
        }
      }

      were_waiting = asked.map(it => it.status == "waiting")
      shown = asked.map(it => reread(elder, it.id))
      for i, reply in shown { asked[i].status = reply.text_at("status") }
      for i, reply in shown {
        if not were_waiting[i] or asked[i].status == "withdrawn" { continue }
        ahead = all_ahead_of(i, asked, ranks)
        match ahead.first() {
          some(first) => expect is_behind(reply, asked[first].id)
          none => expect asked[i].status == "confirmed" or is_short(reply)
        }

        if asked[i].status == "waiting" {
          expect_ahead_of(proposals_for(elder, asked[i].id), ahead.map(at => asked[at].id))
        }
      }
    }
  })
}
