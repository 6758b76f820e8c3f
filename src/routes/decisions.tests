import json
import tasks
import server/scenarios { day, move_clock }
import ../helpers/family { record_family, record_performer }
import ../helpers/replies { first_proposal, is_refused }
import ../helpers/requests { enter, invitation, proposals_for, reread, withdraw }
import ../helpers/scenes { logged_in, new_relative, with_server }
import ../helpers/setups { enter_clash, enter_grand_wedding, mamadou_alone }
import ../helpers/states { add_performer, naming, new_family, today }
import ../travel { Place }

with scenarios

test "the elder can send a small party, and nobody else can change or give it up" {
  with_server(() => {
    elder = record_family()
    awa = new_relative(elder, "awa")
    id = enter_grand_wedding(elder, "kita", "10:00", "14:00")
    expect requests.decide(awa, [(id, mamadou_alone)]).status() == 403
    expect requests.decide(elder, [(id, mamadou_alone)]).text_at("0.lead") == "mamadou"
    expect awa.get("/engagements?performer=mamadou").text_at("engagements.0.id") == id
    expect awa.get("/engagements?performer=ami").int_at("engagements.size") == 0

    expect withdraw(awa, id).text_at("error") == "needs_elder"
    expect requests.decide(awa, give_up: [id]).status() == 403
    expect reread(awa, id).text_at("status") == "confirmed"
    expect requests.decide(elder, give_up: [id]).text_at("0.status") == "given_up"
    expect requests.decide(elder, [(id, mamadou_alone)]).text_at("error") == "closed"
  })
}

test "a decision can't give an engagement up twice, or both give it up and send it a party" {
  with_server(() => {
    elder = record_family(["mamadou"])
    booked = enter(elder, invitation())
    id = booked.text_at("id")
    expect is_refused(requests.decide(elder, give_up: [id, id]), 409, "closed")
    expect is_refused(requests.decide(elder, [(id, mamadou_alone)], give_up: [id]), 409, "closed")
    expect reread(elder, id).body == booked.body and booked.text_at("lead") == "mamadou"
  })
}

test "not even the elder can send an unfit party" {
  with_server(() => {
    elder = record_family()
    id = enter_grand_wedding(elder, "kita", "10:00", "14:00")
    cases = [
      (`{"reciters":{}}`, "no_reciter"),
      (`{"reciters":{"keita":"sira"}}`, "not_recognized"),
      (`{"reciters":{"keita":"nobody"}}`, "unknown_performer"),
      (`{"reciters":{"keita":"mamadou","traore":"kandia"}}`, "lineage_not_required"),
      (`{"reciters":{"keita":"mamadou"},"singers":["fode"]}`, "does_not_sing"),
      (`{"reciters":{"keita":"mamadou"},"musicians":["ami"]}`, "does_not_play"),
      (`{"reciters":{"keita":"mamadou"},"singers":["ami","ami"]}`, "seated_twice"),
      (`{"reciters":{"keita":"mamadou"},"learner":"mamadou"}`, "seated_twice"),
    ]

    for (party, code) in cases {
      expect requests.decide(elder, [(id, party)]).text_at("error") == code
    }

    expect reread(elder, id).text_at("status") == "waiting"
  })
}

test "nobody is sent where they can't arrive in time, even by a change to the roads" {
  with_server(() => {
    elder = record_family()
    expect requests.decide(elder, [
      (enter_grand_wedding(elder, "bamako", "08:00", "10:00"), mamadou_alone),
    ]).status() == 200
    too_soon = enter_grand_wedding(elder, "kita", "12:00", "14:00")
    expect requests.decide(elder, [(too_soon, mamadou_alone)]).text_at("error") == "double_booked"
    expect requests.decide(elder, [
      (enter_grand_wedding(elder, "kita", "13:00", "14:00"), mamadou_alone),
    ]).status() == 200

    roads = elder.get("/roads").body
    expect elder.put("/roads/bamako/kita", `{"minutes":181}`).text_at("error") == "double_booked"
    expect elder.put("/places/kita", `{"name":"Kita","minutes_from_home":181}`).status() == 409
    expect elder.get("/roads").body == roads
  })
}

test "a recognition stays while a party depends on it, and what's over can't be changed" {
  with_server(() => {
    elder = record_family()
    id = enter_grand_wedding(elder, "kita", "10:00", "14:00")
    expect requests.decide(elder, [(id, mamadou_alone)]).status() == 200
    refused = elder.put("/performers/mamadou", `{"name":"Mamadou"}`)
    expect refused.json_at("about") == json.encode([id, "mamadou", "keita"])

    move_clock(day * 6)
    record_performer(elder, "mamadou", `{"name":"Mamadou"}`)
    expect requests.decide(elder, give_up: [id]).text_at("error") == "is_over"
  })
}

test "a clash changes nothing until the elder approves a proposal" {
  with_server(() => {
    elder = record_family()
    awa = new_relative(elder, "awa")
    (stranger, patron) = enter_clash(awa)
    offered = proposals_for(awa, patron)
    expect offered.text_at("proposals.0.effects.1.outcome") == "given_up"
    expect offered.text_at("proposals.0.decide_by") == "2027-03-06T07:00:00.000Z"

    decision = offered.json_at("proposals.0.decision")
    expect awa.post("/decisions", decision).status() == 403
    expect reread(awa, stranger).text_at("status") == "confirmed"

    expect logged_in("elder").post("/decisions", decision).status() == 200
    expect reread(awa, stranger).text_at("status") == "given_up"
    expect reread(awa, patron).text_at("party.learner") == "sira"
    expect proposals_for(awa, patron).text_at("error") == "not_waiting"
  })
}

test "a proposal can be approved at the very end of the ceremony whose direct road it relies on" {
  var state = new_family()
  state.atlas.places.put("kita", Place { name: "Kita", minutes_from_home: 180 })
  add_performer(edit state, "mamadou", ["keita"])
  for (id, hour, singers) in [("morning", 10, 0), ("evening", 16, 1)] {
    var ceremony = naming("keita", singers: singers, hour: hour)
    ceremony.visit.place = "kita"
    diary.enter(edit state, id, ceremony, today)
  }

  booking.book_waiting(edit state, today)
  ends = today + 12h
  [offered] = ProposalsView(state, "evening", ends).proposals else panic("there's one way")
  expect offered.decide_by == ends
  expect ProposalsView(state, "evening", ends + 1us).proposals.is_empty()
  expect apply(edit state, offered.decision, Signature { by: "elder", at: ends + 1us }) fails e
    and e.code == "out_of_date"
  apply(edit state, offered.decision, Signature { by: "elder", at: ends })
}

test "if a patron withdraws as the elder decides, nothing is given up in vain" {
  with_server(() => {
    elder = record_family(["mamadou"])
    awa = new_relative(elder, "awa")
    stranger = enter(awa, invitation()).text_at("id")
    patron = enter(awa, invitation(patron: "keita")).text_at("id")
    decision = first_proposal(elder, patron)
    _ = simulate(
      only: [],
      () => tasks.all(() => elder.post("/decisions", decision), () => withdraw(awa, patron)),
    )

    statuses = [stranger, patron].map(id => reread(awa, id).text_at("status"))
    expect statuses == ["confirmed", "withdrawn"] or statuses == ["given_up", "confirmed"]
  })
}
