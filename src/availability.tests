// Who is absent for a ceremony, who is missing from a party, and what they may be given.
import json
import tasks
import server/scenarios { kill, start }
import ./helpers/family { record_family, record_performer }
import ./helpers/replies { is_refused }
import ./helpers/requests {
  absence, decide, enter, invitation, proposals_for, record_absent, reread, withdraw,
}
import ./helpers/scenes { new_relative, set_clock, with_server }

with scenarios

test "someone is absent from leaving home until being home again, and touching doesn't count" {
  // The party leaves for Kita at 07:00, and is home at 17:00.
  (starts, ends, is_booked) = each(
    ("00:00", "07:00", true),
    ("00:00", "07:01", false),
    ("11:00", "11:01", false),
    ("16:59", "23:00", false),
    ("17:00", "23:00", true),
  )

  with_server(() => {
    elder = record_family(["mamadou"])
    expect elder.put("/absences/a", absence("mamadou", starts, ends).finish()).status() == 200
    expect enter(elder, invitation("kita", lineages: ["traore"])).text_at("status")
      == if is_booked { "confirmed" } else { "waiting" }
  })
}

test "nobody can send someone who is absent, and they're booked once the absence allows" {
  is_removed = each(false, true)
  with_server(() => {
    elder = record_family(["mamadou"])
    expect elder.put("/absences/a", absence("mamadou", ends: "07:01").finish()).status() == 200
    entered = enter(elder, invitation("kita", lineages: ["traore"]))
    id = entered.text_at("id")
    expect entered.text_at("obstacle.reason") == "short_of_people"
    expect proposals_for(elder, id).json_at("proposals") == "[]"

    refused = decide(elder, [(id, `{"reciters":{"traore":"mamadou"}}`)])
    expect is_refused(refused, 409, "absent")
    expect refused.json_at("about") == json.encode([id, "mamadou"])

    if is_removed {
      expect elder.delete("/absences/a").status() == 204
    } else {
      expect elder.put("/absences/a", absence("mamadou", ends: "07:00").finish()).status() == 200
    }

    expect reread(elder, id).text_at("lead") == "mamadou"
  })
}

test "an absent learner gets no place, from the service or in a proposal" {
  with_server(() => {
    elder = record_family(["mamadou", "kandia", "sira"])
    _ = record_absent(elder, "sira")
    expect enter(elder, invitation(lineages: ["traore"])).json_at("party")
      == `{"reciters":{"traore":"kandia"},"singers":[],"musicians":[]}`
    id = enter(elder, invitation(lineages: ["traore"], singers: 2)).text_at("id")
    offered = proposals_for(elder, id)
    expect offered.int_at("proposals.size") > 0 and not offered.contains("sira")
  })
}

test "someone who is absent gets no new duty in the party that they're in" {
  with_server(() => {
    elder = record_family(["mamadou", "kandia"])
    booked = enter(elder, invitation(lineages: ["traore"], singers: 1)).text_at("id")
    party = `{"reciters":{"traore":"mamadou"},"singers":["kandia"],"musicians":[]}`
    expect decide(elder, [(booked, party)]).status() == 200
    _ = record_absent(elder, "kandia")

    patron = enter(elder, invitation(patron: "keita")).text_at("id")
    offered = proposals_for(elder, patron)
    expect offered.int_at("proposals.size") == 1
    expect offered.json_at("proposals.0.decision.give_up") == json.encode([booked])

    refused = decide(elder, [
      (patron, `{"reciters":{"keita":"mamadou"}}`),
      (booked, `{"reciters":{"traore":"kandia"},"singers":["kandia"]}`),
    ])

    expect is_refused(refused, 409, "absent")
    expect refused.json_at("about") == json.encode([booked, "kandia"])
    expect reread(elder, booked).json_at("party") == party
    expect reread(elder, patron).text_at("status") == "waiting"
  })
}

test "the elder may leave someone who is absent with what they have, and with nothing else" {
  // Tata recites the Keïta lineage and sings, and Sira is the learner.
  (reciters, others, is_allowed) = each(
    (`"keita":"tata","traore":"mamadou"`, `"singers":["tata"],"learner":"sira"`, true),
    (`"keita":"tata","traore":"kandia"`, `"singers":["kandia","tata"]`, true),
    (`"keita":"mamadou","traore":"mamadou"`, `"singers":["tata"]`, true),
    (`"keita":"mamadou","traore":"tata"`, `"singers":[]`, false),
    (`"keita":"tata","traore":"mamadou"`, `"musicians":["tata"]`, false),
    (`"keita":"mamadou","traore":"mamadou"`, `"learner":"tata"`, false),
    (`"keita":"tata","traore":"mamadou"`, `"singers":["sira"]`, false),
  )

  with_server(() => {
    elder = record_family(["mamadou", "kandia"])
    tata = `{"name":"Tata","sings":true,"plays":true,"knows":["keita","traore"]}`
    record_performer(elder, "tata", tata)
    record_performer(elder, "sira", `{"name":"Sira","sings":true}`)
    id = enter(elder, invitation(patron: "keita", lineages: ["traore"])).text_at("id")
    party = `{"reciters":{"keita":"tata","traore":"mamadou"},"singers":["tata"],"learner":"sira"}`
    expect decide(elder, [(id, party)]).status() == 200
    for person in ["tata", "sira"] { _ = record_absent(elder, person) }

    reply = decide(elder, [(id, "\{\"reciters\":\{{reciters}},{others}}")])
    expect if is_allowed { reply.status() == 200 } else { reply.text_at("error") == "absent" }
  })
}

test "sending someone who is absent is refused for that, unless the engagement can't be changed" {
  with_server(() => {
    elder = record_family(["mamadou"])
    ids = [0, 1, 2].map(_ => enter(elder, invitation(lineages: ["traore"])).text_at("id"))
    expect withdraw(elder, ids[2]).status() == 200
    _ = record_absent(elder, "mamadou")
    party: Text = `{"reciters":{"traore":"mamadou"}}`
    expect decide(elder, [(ids[1], party)]).text_at("error") == "absent"
    expect decide(elder, [(ids[2], party)]).text_at("error") == "closed"

    set_clock("14:01")
    expect decide(elder, [(ids[1], party)]).text_at("error") == "is_over"
  })
}

test "an absence affects a confirmed party until its people are home again" {
  with_server(() => {
    elder = record_family(["mamadou"])
    id = enter(elder, invitation("kita", lineages: ["traore"])).text_at("id")
    expect elder.put("/absences/b", absence("mamadou", "17:00").finish()).json_at("affects") == "[]"
    expect reread(elder, id).json_at("missing") == "[]"

    changed = elder.put("/absences/b", absence("mamadou", "16:59").finish())
    expect changed.json_at("affects") == json.encode([id])
    expect changed.text_at("performer") == "mamadou"
    expect reread(elder, id).json_at("missing") == `["mamadou"]`
  })
}

test "who is missing goes by the current travel times, and refuses no change to the records" {
  with_server(() => {
    elder = record_family(["mamadou"])
    id = enter(elder, invitation("kita", lineages: ["traore"])).text_at("id")
    expect elder.put("/absences/a", absence("mamadou", "17:00").finish()).status() == 200
    for (minutes, missing) in [(181, `["mamadou"]`), (180, "[]")] {
      place = json.object().put("name", "Kita").put("minutes_from_home", minutes)
      expect elder.put("/places/kita", place.finish()).status() == 200
      record_performer(elder, "ami")
      expect reread(elder, id).json_at("missing") == missing
    }
  })
}

test "`affects` has only this absence's parties that aren't over, by start and then entry" {
  with_server(() => {
    elder = record_family(["mamadou", "balla"])
    ids = [("15:00", "16:00"), ("08:00", "09:00"), ("10:00", "14:00"), ("20:00", "21:00")].map(
      ((starts, ends)) => enter(elder, invitation("bamako", starts, ends, lineages: ["traore"]))
        .text_at("id")
    )
    expect enter(elder, invitation(patron: "keita")).text_at("lead") == "balla"
    expect enter(elder, invitation(lineages: ["traore"])).text_at("status") == "waiting"
    expect elder.put("/absences/evening", absence("mamadou", "19:00").finish()).status() == 200

    set_clock("11:00")
    reply = elder.put("/absences/day", absence("mamadou", ends: "18:00").finish())
    expect reply.json_at("affects") == json.encode([ids[2], ids[0]])
  })
}

test "a party stays as it is, and shows who is missing wherever it's shown" {
  with_server(() => {
    elder = record_family(["mamadou", "ami", "balla"])
    awa = new_relative(elder, "awa")
    booked = enter(awa, invitation(lineages: ["traore"], singers: 1))
    id = booked.text_at("id")
    expect booked.json_at("missing") == "[]"
    expect enter(awa, invitation(patron: "keita")).text_at("lead") == "balla"
    expect not enter(awa, invitation(lineages: ["traore"])).contains("missing")

    for person in ["mamadou", "ami"] { _ = record_absent(awa, person) }
    kill()
    start([])
    expect reread(awa, id).json_at("party") == booked.json_at("party")
    expect reread(awa, id).json_at("missing") == `["ami","mamadou"]`
    expect awa.get("/engagements?missing=true").json_at("engagements.0.missing")
      == `["ami","mamadou"]`
    expect decide(elder, [(id, `{"reciters":{"traore":"mamadou"}}`)]).json_at("0.missing")
      == `["mamadou"]`

    counts = [
      ("missing=true", 1),
      ("missing=false", 3),
      ("missing=true&performer=mamadou&status=confirmed", 1),
      ("missing=true&performer=balla", 0),
      ("missing=true&status=waiting", 0),
      ("missing=true&from=2027-03-03", 0),
    ]

    for (query, count) in counts {
      expect awa.get("/engagements?{query}").int_at("engagements.size") == count
    }
  })
}

test "if an absence is recorded as an invitation is entered, one of the two replies shows it" {
  with_server(() => {
    elder = record_family(["mamadou"])
    awa = new_relative(elder, "awa")
    (entered, saved) = simulate(only: [], () => {
      tasks.all(
        () => enter(elder, invitation(lineages: ["traore"])),
        () => record_absent(awa, "mamadou"),
      )
    })

    is_booked = entered.text_at("status") == "confirmed"
    expect saved.int_at("affects.size") == if is_booked { 1 } else { 0 }
    expect not is_booked or entered.json_at("missing") == "[]"
  })
}
