import json
import tasks
import server/scenarios { TestClient, day, kill, move_clock, start }
import ../helpers/family { record_family, record_performer }
import ../helpers/replies { is_refused }
import ../helpers/requests { enter, invitation, proposals_for, reread, withdraw }
import ../helpers/scenes { logged_in, new_relative, set_clock, sunday, with_server }
import ../helpers/setups {
  enter_grand_wedding, enter_patron_at_home, enter_two_in_kita, mamadou_alone, send_mamadou_to_kita,
}
import ../helpers/states { add_performer, naming, new_family, today }
import ../travel { Place }

with scenarios

test "the elder can send a small party, and nobody else can change or give it up" {
  with_server(() => {
    elder = record_family()
    awa = new_relative(elder, "awa")
    id = enter_grand_wedding(elder, "kita", "10:00", "14:00")
    expect requests.decide(awa, [(id, mamadou_alone)]).status() == 403
    expect requests.decide(elder, [(id, mamadou_alone)]).text_at("0.lead") == "mamadou"
    expect awa.get("/engagements?performer=mamadou").text_at("engagements.0.id") == id
    expect awa.get("/engagements?performer=ami").int_at("engagements.size") == 0

    expect withdraw(awa, id).text_at("error") == "needs_elder"
    expect requests.decide(awa, give_up: [id]).status() == 403
    expect reread(awa, id).text_at("status") == "confirmed"
    expect requests.decide(elder, give_up: [id]).text_at("0.status") == "given_up"
    expect requests.decide(elder, [(id, mamadou_alone)]).text_at("error") == "closed"
  })
}

test "a decision can't give an engagement up twice, or both give it up and send it a party" {
  with_server(() => {
    elder = record_family(["mamadou"])
    booked = enter(elder, invitation())
    id = booked.text_at("id")
    expect is_refused(requests.decide(elder, give_up: [id, id]), 409, "closed")
    expect is_refused(requests.decide(elder, [(id, mamadou_alone)], give_up: [id]), 409, "closed")
    expect reread(elder, id).body == booked.body and booked.text_at("lead") == "mamadou"
  })
}

test "not even the elder can send an unfit party" {
  with_server(() => {
    elder = record_family()
    id = enter_grand_wedding(elder, "kita", "10:00", "14:00")
    cases = [
      (`{"reciters":{}}`, "no_reciter"),
      (`{"reciters":{"keita":"sira"}}`, "not_recognized"),
      (`{"reciters":{"keita":"nobody"}}`, "unknown_performer"),
      (`{"reciters":{"keita":"mamadou","traore":"kandia"}}`, "lineage_not_required"),
      (`{"reciters":{"keita":"mamadou"},"singers":["fode"]}`, "does_not_sing"),
      (`{"reciters":{"keita":"mamadou"},"musicians":["ami"]}`, "does_not_play"),
      (`{"reciters":{"keita":"mamadou"},"singers":["ami","ami"]}`, "seated_twice"),
      (`{"reciters":{"keita":"mamadou"},"learner":"mamadou"}`, "seated_twice"),
    ]

    for (party, code) in cases {
      expect requests.decide(elder, [(id, party)]).text_at("error") == code
    }

    expect reread(elder, id).text_at("status") == "waiting"
  })
}

test "nobody is sent where they can't arrive in time, even by a change to the roads" {
  with_server(() => {
    elder = record_family()
    expect requests.decide(elder, [
      (enter_grand_wedding(elder, "bamako", "08:00", "10:00"), mamadou_alone),
    ]).status() == 200
    too_soon = enter_grand_wedding(elder, "kita", "12:00", "14:00")
    expect requests.decide(elder, [(too_soon, mamadou_alone)]).text_at("error") == "double_booked"
    expect requests.decide(elder, [
      (enter_grand_wedding(elder, "kita", "13:00", "14:00"), mamadou_alone),
    ]).status() == 200

    roads = elder.get("/roads").body
    expect elder.put("/roads/bamako/kita", `{"minutes":181}`).text_at("error") == "double_booked"
    expect elder.put("/places/kita", `{"name":"Kita","minutes_from_home":181}`).status() == 409
    expect elder.get("/roads").body == roads
  })
}

test "a recognition stays while a party depends on it, and what's over can't be changed" {
  with_server(() => {
    elder = record_family()
    id = enter_grand_wedding(elder, "kita", "10:00", "14:00")
    expect requests.decide(elder, [(id, mamadou_alone)]).status() == 200
    refused = elder.put("/performers/mamadou", `{"name":"Mamadou"}`)
    expect refused.json_at("about") == json.encode([id, "mamadou", "keita"])

    move_clock(day * 6)
    record_performer(elder, "mamadou", `{"name":"Mamadou"}`)
    expect requests.decide(elder, give_up: [id]).text_at("error") == "is_over"
  })
}

// Books Mamadou and Fodé for a stranger, and then enters a patron's wedding at the same time.
fn enter_clash(client: TestClient) -> (Text, Text) {
  stranger = enter(client, invitation(date: 6, singers: 1, musicians: 1))
  patron = enter(client, invitation("kita", date: 6, patron: "keita", singers: 1, musicians: 1))
  (stranger.text_at("id"), patron.text_at("id"))
}

fn first_proposal(client: TestClient, id: Str) -> Text {
  proposals_for(client, id).json_at("proposals.0.decision")
}

test "a clash changes nothing until the elder approves a proposal" {
  with_server(() => {
    elder = record_family()
    awa = new_relative(elder, "awa")
    (stranger, patron) = enter_clash(awa)
    offered = proposals_for(awa, patron)
    expect offered.text_at("proposals.0.effects.1.outcome") == "given_up"
    expect offered.text_at("proposals.0.decide_by") == "2027-03-06T07:00:00.000Z"

    decision = offered.json_at("proposals.0.decision")
    expect awa.post("/decisions", decision).status() == 403
    expect reread(awa, stranger).text_at("status") == "confirmed"

    expect logged_in("elder").post("/decisions", decision).status() == 200
    expect reread(awa, stranger).text_at("status") == "given_up"
    expect reread(awa, patron).text_at("party.learner") == "sira"
    expect proposals_for(awa, patron).text_at("error") == "not_waiting"
  })
}

test "the effects say who moves and who goes short, and the diary then agrees" {
  with_server(() => {
    elder = record_family()
    (stranger, patron) = enter_clash(elder)
    record_performer(elder, "tata", `{"name":"Tata","knows":["keita"]}`)
    offered = proposals_for(elder, patron)
    expect offered.int_at("proposals.0.effects.size") == 2
    fields: List<(Text, Text)> = [
      ("0.engagement", json.quote(patron)),
      ("0.outcome", `"booked"`),
      ("0.joining", `["tata","kandia","fode"]`),
      ("1.engagement", json.quote(stranger)),
      ("1.outcome", `"changed"`),
      ("1.joining", "[]"),
      ("1.leaving", `["fode"]`),
      ("1.short", `{"lineages":[],"singers":0,"musicians":1}`),
    ]

    for (path, value) in fields {
      expect offered.json_at("proposals.0.effects.{path}") == value
    }

    expect elder.post("/decisions", offered.json_at("proposals.0.decision")).status() == 200
    expect reread(elder, patron).json_at("party")
      == `{"reciters":{"keita":"tata"},"singers":["kandia"],"musicians":["fode"]}`
    expect reread(elder, stranger).json_at("party")
      == `{"reciters":{"keita":"mamadou"},"singers":["ami"],"musicians":[],"learner":"sira"}`
  })
}

test "people whom a proposal frees may go to a waiting invitation that it doesn't name" {
  with_server(() => {
    elder = record_family()
    _ = enter(elder, invitation("bamako", "10:00", "20:00", date: 6, singers: 1, musicians: 1))
    evening = enter(
      elder,
      invitation("bamako", "18:00", "20:00", date: 6, singers: 1, musicians: 1),
    ).text_at("id")
    patron =
      enter(elder, invitation(date: 6, patron: "keita", singers: 1, musicians: 1)).text_at("id")
    offered = proposals_for(elder, patron)
    expect not offered.contains(evening)

    expect elder.post("/decisions", offered.json_at("proposals.0.decision")).status() == 200
    expect reread(elder, evening).text_at("status") == "confirmed"
  })
}

test "a proposal is out of date once the records change, or a party should have left" {
  with_server(() => {
    elder = record_family()
    (_, patron) = enter_clash(elder)
    stale = first_proposal(elder, patron)
    record_performer(elder, "tata", `{"name":"Tata","knows":["keita"]}`)
    expect elder.post("/decisions", stale).text_at("error") == "out_of_date"

    // With a second reciter the family can divide, though it has only one musician.
    expect proposals_for(elder, patron).int_at("proposals.0.effects.1.short.musicians") == 1
    fresh = first_proposal(elder, patron)
    move_clock(day * 5)
    expect elder.post("/decisions", fresh).text_at("error") == "out_of_date"
    expect proposals_for(elder, patron).text_at("error") == "too_late"
  })
}

test "a proposal can be approved until its first party has to leave, and no later" {
  is_late = each(false, true)
  with_server(() => {
    elder = record_family()
    (_, patron) = enter_clash(elder)
    decision = first_proposal(elder, patron)

    // The patron's party leaves at 07:00 on the 6th, three hours before the other.
    move_clock(day * 4 + 22h - if is_late { 0s } else { 1m })
    expect elder.post("/decisions", decision).status() == if is_late { 409 } else { 200 }
  })
}

test "any change makes a proposal out of date, so one made at an old rank gives nothing up" {
  with_server(() => {
    elder = record_family()
    (stranger, patron) = enter_clash(elder)
    changes = [
      ("/patrons/keita", `{"name":"The Keïta","rank":2,"lineages":["keita"]}`),
      ("/lineages/sissoko", `{"family":"Sissoko"}`),
      ("/places/kita", `{"name":"Kita","minutes_from_home":170}`),
      ("/roads/bamako/kita", `{"minutes":160}`),
    ]

    for (path, body) in changes {
      stale = first_proposal(elder, patron)
      expect elder.put(path, body).status() == 200
      expect elder.post("/decisions", stale).text_at("error") == "out_of_date"
    }

    before_entry = first_proposal(elder, patron)
    expect enter(elder, invitation("kita", date: 9, patron: "keita", singers: 1, musicians: 1))
        .status()
      == 201
    expect elder.post("/decisions", before_entry).text_at("error") == "out_of_date"
    expect reread(elder, stranger).text_at("status") == "confirmed"

    // None of these changes the records or the diary.
    fresh = first_proposal(elder, patron)
    expect elder.put(changes[0].0, changes[0].1).status() == 200
    _ = new_relative(elder, "awa")
    kill()
    start([])
    expect elder.post("/decisions", fresh).status() == 200
  })
}

test "a proposal has to be approved before someone stays away for a ceremony that it gives up" {
  with_server(() => {
    elder = record_family()
    _ = enter_two_in_kita(elder)
    offered = proposals_for(elder, enter_patron_at_home(elder, 18).text_at("id"))
    expect offered.text_at("proposals.0.decide_by") == "2027-03-01T15:00:00.000Z"

    move_clock(7h + 30m)
    expect elder.post("/decisions", offered.json_at("proposals.0.decision")).status() == 409
  })
}

test "a proposal that relies on the direct road has to be approved by the first ceremony's end" {
  (approved_at, is_in_time) = each(("12:00", true), ("12:01", false))
  with_server(() => {
    elder = send_mamadou_to_kita()
    set_clock("11:00")
    id = enter(elder, invitation("kangaba", "15:30", "17:30", singers: 1)).text_at("id")
    offered = proposals_for(elder, id)
    expect offered.json_at("proposals.0.effects.0.joining") == `["mamadou"]`
    expect offered.text_at("proposals.0.decide_by") == "2027-03-02T12:00:00.000Z"

    set_clock(approved_at)
    reply = elder.post("/decisions", offered.json_at("proposals.0.decision"))
    expect reply.status() == if is_in_time { 200 } else { 409 }
    expect is_in_time or reply.text_at("error") == "out_of_date"
  })
}

test "a proposal can be approved at the very end of the ceremony whose direct road it relies on" {
  var state = new_family()
  state.atlas.places.put("kita", Place { name: "Kita", minutes_from_home: 180 })
  add_performer(edit state, "mamadou", ["keita"])
  for (id, hour, singers) in [("morning", 10, 0), ("evening", 16, 1)] {
    var ceremony = naming("keita", singers: singers, hour: hour)
    ceremony.visit.place = "kita"
    diary.enter(edit state, id, ceremony, today)
  }

  booking.book_waiting(edit state, today)
  ends = today + 12h
  [offered] = ProposalsView(state, "evening", ends).proposals else panic("there's one way")
  expect offered.decide_by == ends
  expect ProposalsView(state, "evening", ends + 1us).proposals.is_empty()
  expect apply(edit state, offered.decision, Signature { by: "elder", at: ends + 1us }) fails e
    and e.code == "out_of_date"
  apply(edit state, offered.decision, Signature { by: "elder", at: ends })
}

test "a decision by hand is held to a proposal's limits on time only if it has a revision" {
  with_server(() => {
    elder = record_family(["mamadou"])
    set_clock("08:00")
    late = enter(elder, invitation("kita", "10:00", "12:00"))
    expect late.text_at("obstacle.reason") == "too_late"
    other = enter(elder, invitation(date: sunday, singers: 1)).text_at("id")
    revision = proposals_for(elder, other).int_at("proposals.0.decision.revision")

    parties: List<(Text, Text)> = [(late.text_at("id"), mamadou_alone)]
    expect is_refused(requests.decide(elder, parties, revision: revision), 409, "out_of_date")
    expect requests.decide(elder, parties).text_at("0.status") == "confirmed"
  })
}

test "if a patron withdraws as the elder decides, nothing is given up in vain" {
  with_server(() => {
    elder = record_family()
    awa = new_relative(elder, "awa")
    (stranger, patron) = enter_clash(awa)
    decision = first_proposal(elder, patron)
    _ = simulate(
      only: [],
      () => tasks.all(() => elder.post("/decisions", decision), () => withdraw(awa, patron)),
    )

    statuses = [stranger, patron].map(id => reread(awa, id).text_at("status"))
    expect statuses == ["confirmed", "withdrawn"] or statuses == ["given_up", "confirmed"]
  })
}
