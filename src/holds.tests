// Which invitations a patron's engagement holds up, while it's waiting or missing someone.
import json
import random
import server/scenarios { Reply, TestClient, kill, start }
import ./helpers/family { record_family, record_patron, record_performer }
import ./helpers/replies { is_behind, is_short, only_proposal }
import ./helpers/requests {
  decide, enter, invitation, move, proposals_for, record_absent, reread, withdraw,
}
import ./helpers/scenes { monday, new_relative, set_clock, sunday, with_server }

with scenarios

test "a patron's waiting invitation holds up a clashing one, until it's settled" {
  with_server(() => {
    elder = record_family()
    patron = enter(elder, invitation("kita", date: 6, patron: "keita", singers: 3)).text_at("id")
    stranger = enter(elder, invitation("bamako", "16:00", "18:00", date: 6))
    expect stranger.text_at("obstacle.engagement") == patron
    expect enter(elder, invitation("bamako", "16:00", "18:00", date: 7)).text_at("status")
      == "confirmed"

    expect withdraw(elder, patron).status() == 200
    expect reread(elder, stranger.text_at("id")).text_at("status") == "confirmed"
  })
}

test "a patron whose lineage nobody knows holds nothing up" {
  with_server(() => {
    elder = record_family()
    expect elder.put("/lineages/sissoko", `{"family":"Sissoko"}`).status() == 200
    body = invitation("kita", date: 6, patron: "keita", lineages: ["sissoko"])
    expect enter(elder, body).text_at("status") == "waiting"
    expect enter(elder, invitation("kita", date: 6)).text_at("status") == "confirmed"
  })
}

test "a host who isn't a patron holds nothing up" {
  with_server(() => {
    elder = record_family(["mamadou", "ami", "fode"])
    expect is_short(enter(elder, invitation(singers: 2)))
    expect enter(elder, invitation(lineages: ["traore"])).text_at("status") == "confirmed"
  })
}

// Both are patrons of rank 1. The Keïta ask first, for more singers than there are. The Traoré then
// ask for the same hours.
fn enter_keita_then_traore(elder: TestClient, relative: TestClient? = none) -> (Text, Text) {
  record_patron(elder, "traore", rank: 1, lineages: ["traore"])
  client = relative else elder
  keita = enter(client, invitation(patron: "keita", singers: 2, musicians: 1)).text_at("id")
  traore = enter(client, invitation(patron: "traore", singers: 1, musicians: 1))
  expect is_behind(traore, keita)
  (keita, traore.text_at("id"))
}

test "between patrons of equal rank, the later waits for the elder to decide on the earlier" {
  with_server(() => {
    elder = record_family(["ami"])
    record_performer(elder, "mamadou", `{"name":"Mamadou","plays":true,"knows":["keita","traore"]}`)
    (keita, traore) = enter_keita_then_traore(elder, new_relative(elder, "awa"))
    expect is_short(reread(elder, keita))

    offered = proposals_for(elder, keita)
    expect offered.int_at("proposals.size") == 1
    expect offered.json_at("proposals.0.decision.parties.{keita}")
      == `{"reciters":{"keita":"mamadou"},"singers":["ami"],"musicians":["mamadou"]}`

    expect elder.post("/decisions", offered.json_at("proposals.0.decision")).status() == 200
    expect reread(elder, keita).text_at("status") == "confirmed"
    expect is_short(reread(elder, traore))
  })
}

test "the order of equals outlasts a restart, and a withdrawal frees the later" {
  with_server(() => {
    elder = record_family(["mamadou", "ami", "fode"])
    (keita, traore) = enter_keita_then_traore(elder)
    kill()
    start([])
    expect is_behind(reread(elder, traore), keita)

    expect withdraw(elder, keita).status() == 200
    expect reread(elder, traore).text_at("status") == "confirmed"
    expect reread(elder, traore).text_at("lead") == "mamadou"
  })
}

test "a patron's second invitation waits behind their first" {
  with_server(() => {
    elder = record_family(["mamadou", "ami", "fode"])
    first = enter(elder, invitation(patron: "keita", singers: 2)).text_at("id")
    expect is_behind(enter(elder, invitation(patron: "keita")), first)
  })
}

test "a new singer goes to the earlier of two equals" {
  with_server(() => {
    elder = record_family(["mamadou", "ami", "fode"])
    (keita, traore) = enter_keita_then_traore(elder)
    record_performer(elder, "kandia", `{"name":"Kandia","sings":true}`)
    expect reread(elder, keita).text_at("status") == "confirmed"
    expect reread(elder, keita).json_at("party.singers") == `["ami","kandia"]`
    expect is_short(reread(elder, traore))
  })
}

test "an equal's invitation that doesn't clash isn't held up" {
  with_server(() => {
    elder = record_family(["mamadou", "ami", "fode"])
    (keita, traore) = enter_keita_then_traore(elder)
    expect enter(elder, invitation("bamako", "14:00", "16:00", patron: "traore")).text_at("status")
      == "confirmed"
    expect is_behind(reread(elder, traore), keita)
  })
}

test "the elder can book the later of two equals, and no proposal then gives it up" {
  with_server(() => {
    elder = record_family(["mamadou", "ami", "fode"])
    (keita, traore) = enter_keita_then_traore(elder)
    expect decide(elder, [(traore, `{"reciters":{"traore":"mamadou"}}`)]).status() == 200
    expect reread(elder, traore).text_at("status") == "confirmed"
    expect reread(elder, keita).text_at("status") == "waiting"
    expect proposals_for(elder, keita).int_at("proposals.size") == 0
  })
}

test "lowering the earlier patron's rank frees the later" {
  with_server(() => {
    elder = record_family(["mamadou", "ami", "fode"])
    (keita, traore) = enter_keita_then_traore(elder)
    record_patron(elder, "keita", rank: 2)
    expect reread(elder, traore).text_at("status") == "confirmed"
    expect reread(elder, keita).text_at("status") == "waiting"
  })
}

test "a patron's party with someone missing keeps the stand-in free, until the absence is removed" {
  with_server(() => {
    elder = record_family(["balla"])
    patron = enter(elder, invitation(patron: "keita")).text_at("id")
    record_performer(elder, "mamadou")
    _ = record_absent(elder, "balla")
    held = enter(elder, invitation(lineages: ["traore"]))
    expect is_behind(held, patron)
    expect only_proposal(elder, held.text_at("id"), "ahead_of") == json.encode([patron])

    expect elder.delete("/absences/balla").status() == 204
    expect reread(elder, held.text_at("id")).text_at("lead") == "mamadou"
  })
}

test "a missing learner holds nothing up, needs no replacement and hasn't attended" {
  with_server(() => {
    elder = record_family(["mamadou", "sira"])
    record_patron(elder, "traore", rank: 1, lineages: ["traore"])
    record_patron(elder, "keita", rank: 2)
    booked = enter(elder, invitation(patron: "traore"))
    expect booked.text_at("party.learner") == "sira"
    id = booked.text_at("id")
    record_performer(elder, "balla")
    _ = record_absent(elder, "sira")
    expect enter(elder, invitation(patron: "keita")).text_at("lead") == "balla"
    expect only_proposal(elder, id, "decision.parties.{id}")
      == `{"reciters":{"traore":"mamadou"},"singers":[],"musicians":[]}`

    set_clock("14:01")
    expect elder.get("/performers/sira/attendance").body == "\{}"
  })
}

test "a host who isn't a patron holds nothing up by missing someone" {
  with_server(() => {
    elder = record_family(["mamadou", "kandia"])
    expect enter(elder, invitation(lineages: ["traore"])).text_at("lead") == "kandia"
    _ = record_absent(elder, "kandia")
    expect enter(elder, invitation(lineages: ["traore"])).text_at("lead") == "mamadou"
  })
}

test "a waiting patron whose only reciter is absent still holds others up" {
  with_server(() => {
    elder = record_family(["balla", "kandia"])
    _ = record_absent(elder, "balla")
    patron = enter(elder, invitation(patron: "keita")).text_at("id")
    expect is_behind(enter(elder, invitation(lineages: ["traore"])), patron)
  })
}

test "waiting and confirmed patrons hold others up in one order, and cover goes ahead of both" {
  with_server(() => {
    elder = record_family(["balla", "mamadou", "kandia"])
    record_patron(elder, "traore", rank: 2, lineages: ["traore"])
    lower = enter(elder, invitation(patron: "traore")).text_at("id")
    first = enter(elder, invitation(patron: "keita")).text_at("id")
    second = enter(elder, invitation(patron: "keita", singers: 2)).text_at("id")
    for person in ["balla", "kandia"] { _ = record_absent(elder, person) }

    last = enter(elder, invitation(lineages: ["traore"]))
    expect is_behind(last, first) and is_behind(reread(elder, second), first)
    expect only_proposal(elder, last.text_at("id"), "ahead_of")
      == json.encode([first, second, lower])
    expect only_proposal(elder, lower, "ahead_of") == json.encode([first, second])
    expect only_proposal(elder, first, "ahead_of") == "[]"
  })
}

test "a patron's waiting invitation holds others up only at its new time" {
  with_server(() => {
    elder = record_family(["mamadou"])
    patron = enter(elder, invitation(date: sunday, patron: "keita", singers: 1)).text_at("id")
    held = enter(elder, invitation(date: sunday))
    expect held.text_at("obstacle.reason") == "behind_patron"

    expect is_short(move(elder, patron, date: monday))
    expect reread(elder, held.text_at("id")).text_at("lead") == "mamadou"
    expect enter(elder, invitation(date: monday)).text_at("obstacle.engagement") == patron
  })
}

test "only a confirmed engagement gets past a waiting patron by being moved" {
  with_server(() => {
    elder = record_family(["mamadou"])
    patron = enter(elder, invitation(date: monday, patron: "keita", singers: 1)).text_at("id")
    ids = [0, 1].map(_ => enter(elder, invitation(date: sunday)).text_at("id"))
    expect move(elder, ids[1], date: monday).text_at("obstacle.engagement") == patron
    expect move(elder, ids[0], date: monday).text_at("lead") == "mamadou"
  })
}

fn expect_proposed_ahead_of(client: TestClient, id: Str, ahead_of: [Text]) {
  offered = proposals_for(client, id)
  expect offered.int_at("proposals.size") > 0
  expect_ahead_of(offered, ahead_of)
}

test "a proposal names the waiting patrons that it goes ahead of, in order of precedence" {
  with_server(() => {
    elder = record_family(["mamadou"])
    for id in ["cousin", "uncle"] { record_patron(elder, id, rank: 2) }

    a = enter(
      elder,
      invitation("bamako", "15:00", "17:00", patron: "cousin", lineages: ["keita"], singers: 1),
    ).text_at("id")
    b = enter(elder, invitation("bamako", "15:00", "17:00", patron: "keita", singers: 1))
      .text_at("id")
    c = enter(elder, invitation("bamako", "15:00", "17:00", patron: "uncle", lineages: ["keita"]))
      .text_at("id")
    d = enter(elder, invitation("bamako", "15:00", "17:00")).text_at("id")
    expect_proposed_ahead_of(elder, b, [])
    expect_proposed_ahead_of(elder, a, [b])
    expect_proposed_ahead_of(elder, c, [b, a])
    expect_proposed_ahead_of(elder, d, [b, a, c])
  })
}

test "a proposal goes ahead of a patron who is too late, until their ceremony is over" {
  with_server(() => {
    elder = record_family(["mamadou"])
    set_clock("09:00")
    late = enter(elder, invitation("kita", "10:00", "12:00", patron: "keita"))
    expect late.text_at("obstacle.reason") == "too_late"
    id = enter(elder, invitation("bamako", "14:00", "16:00", singers: 1)).text_at("id")
    expect_proposed_ahead_of(elder, id, [late.text_at("id")])

    set_clock("12:01")
    expect_proposed_ahead_of(elder, id, [])
  })
}

// Every one of the proposals says that it goes ahead of just these invitations.
fn expect_ahead_of(offered: Reply, ids: [Text]) {
  for i in 0..offered.int_at("proposals.size") {
    expect offered.json_at("proposals.{i}.ahead_of") == json.encode(ids)
  }
}

// What a test remembers of a two-hour ceremony that it entered.
data Asked { id: Text, patron: Text?, hour: Int, status: Text = "waiting" }

// Returns the positions of the waiting patrons' invitations that have to be served before the one
// at `later`, in their turn. It goes by the order of `asked`, and not by the service's ids.
fn all_ahead_of(later: Int, asked: [Asked], ranks: Map<Text, Int>) -> List<Int> {
  line = List.filled_by(asked.size, i => i).sorted_by(i => {
    if asked[i].patron is some(patron) { ranks[patron] } else { Int.max_value() }
  })

  var ahead = List<Int>()
  for i in line {
    if i == later { break }
    clashes = (asked[i].hour - asked[later].hour).abs() < 2
    if clashes and asked[i].patron is not none and asked[i].status == "waiting" { ahead.push(i) }
  }

  ahead
}

test "whatever the family does, an invitation is held up by just those that come before it" (
  seed: u64,
) {
  with_server(() => {
    elder = record_family(["mamadou", "ami", "fode"])
    record_patron(elder, "traore", rank: 1, lineages: ["traore"])
    patrons: List<Text> = ["keita", "traore"]
    var rng = random.new(seed), asked = List<Asked>(), ranks = Map.of(patrons, id => (id, 1))
    for step in 0..12 {
      match if asked.is_empty() { 0 } else { rng.below(8) } {
        0..=4 => {
          (patron, hour) = (patrons.get(rng.below(3)), 9 + rng.below(4))
          body = invitation(
            "bamako",
            "{hour}:00",
            "{hour + 2}:00",
            patron: patron,
            lineages: ["keita"],
            singers: 1 + rng.below(3),
            musicians: 1,
          )
          asked.push(Asked { id: enter(elder, body).text_at("id"), patron, hour })
        }
        5 => {
          chosen = asked[rng.below(asked.size)]
          id = chosen.id
          if chosen.status == "waiting" { expect withdraw(elder, id).status() == 200 }

          if chosen.status == "confirmed" { expect decide(elder, give_up: [id]).status() == 200 }
        }
        6 => {
          id = patrons[rng.below(2)]
          ranks[id] = 1 + rng.below(2)
          record_patron(elder, id, ranks[id], [id])
        }
        else => {
          record_performer(elder, "singer-{step}", `{"name":"A singer","sings":true}`)
        }
      }

      were_waiting = asked.map(it => it.status == "waiting")
      shown = asked.map(it => reread(elder, it.id))
      for i, reply in shown { asked[i].status = reply.text_at("status") }
      for i, reply in shown {
        if not were_waiting[i] or asked[i].status == "withdrawn" { continue }
        ahead = all_ahead_of(i, asked, ranks)
        match ahead.first() {
          some(first) => expect is_behind(reply, asked[first].id)
          none => expect asked[i].status == "confirmed" or is_short(reply)
        }

        if asked[i].status == "waiting" {
          expect_ahead_of(proposals_for(elder, asked[i].id), ahead.map(at => asked[at].id))
        }
      }
    }
  })
}
