// The ticket's cases on absences, and the edges of its rules.
import json
import tasks
import server/scenarios { kill, start }
import ./helpers/family { record_family, record_performer }
import ./helpers/replies { is_refused, only_proposal }
import ./helpers/requests {
  absence, decide, enter, invitation, proposals_for, record_absent, reread, withdraw,
}
import ./helpers/scenes { new_relative, set_clock, with_server }

with scenarios

test "someone is absent from leaving home until being home again, and touching doesn't count" {
  // The party leaves for Kita at 07:00, and is home at 17:00.
  (starts, ends, is_booked) = each(
    ("00:00", "07:00", true),
    ("00:00", "07:01", false),
    ("11:00", "11:01", false),
    ("16:59", "23:00", false),
    ("17:00", "23:00", true),
  )

  with_server(() => {
    elder = record_family(["mamadou"])
    expect elder.put("/absences/a", absence("mamadou", starts, ends).finish()).status() == 200
    expect enter(elder, invitation("kita", lineages: ["traore"])).text_at("status")
      == if is_booked { "confirmed" } else { "waiting" }
  })
}

test "nobody can send someone who is absent, and they're booked once the absence allows" {
  is_removed = each(false, true)
  with_server(() => {
    elder = record_family(["mamadou"])
    expect elder.put("/absences/a", absence("mamadou", ends: "07:01").finish()).status() == 200
    entered = enter(elder, invitation("kita", lineages: ["traore"]))
    id = entered.text_at("id")
    expect entered.text_at("obstacle.reason") == "short_of_people"
    expect proposals_for(elder, id).json_at("proposals") == "[]"

    refused = decide(elder, [(id, `{"reciters":{"traore":"mamadou"}}`)])
    expect is_refused(refused, 409, "absent")
    expect refused.json_at("about") == json.encode([id, "mamadou"])

    if is_removed {
      expect elder.delete("/absences/a").status() == 204
    } else {
      expect elder.put("/absences/a", absence("mamadou", ends: "07:00").finish()).status() == 200
    }

    expect reread(elder, id).text_at("lead") == "mamadou"
  })
}

test "an absent learner gets no place, from the service or in a proposal" {
  with_server(() => {
    elder = record_family(["mamadou", "kandia", "sira"])
    _ = record_absent(elder, "sira")
    expect enter(elder, invitation(lineages: ["traore"])).json_at("party")
      == `{"reciters":{"traore":"kandia"},"singers":[],"musicians":[]}`
    id = enter(elder, invitation(lineages: ["traore"], singers: 2)).text_at("id")
    offered = proposals_for(elder, id)
    expect offered.int_at("proposals.size") > 0 and not offered.contains("sira")
  })
}

test "someone who is absent gets no new duty in the party that they're in" {
  with_server(() => {
    elder = record_family(["mamadou", "kandia"])
    booked = enter(elder, invitation(lineages: ["traore"], singers: 1)).text_at("id")
    party = `{"reciters":{"traore":"mamadou"},"singers":["kandia"],"musicians":[]}`
    expect decide(elder, [(booked, party)]).status() == 200
    _ = record_absent(elder, "kandia")

    patron = enter(elder, invitation(patron: "keita")).text_at("id")
    offered = proposals_for(elder, patron)
    expect offered.int_at("proposals.size") == 1
    expect offered.json_at("proposals.0.decision.give_up") == json.encode([booked])

    refused = decide(elder, [
      (patron, `{"reciters":{"keita":"mamadou"}}`),
      (booked, `{"reciters":{"traore":"kandia"},"singers":["kandia"]}`),
    ])

    expect is_refused(refused, 409, "absent")
    expect refused.json_at("about") == json.encode([booked, "kandia"])
    expect reread(elder, booked).json_at("party") == party
    expect reread(elder, patron).text_at("status") == "waiting"
  })
}

test "the elder may leave someone who is absent with what they have, and with nothing else" {
  // Tata recites the Keïta lineage and sings, and Sira is the learner.
  (reciters, others, is_allowed) = each(
    (`"keita":"tata","traore":"mamadou"`, `"singers":["tata"],"learner":"sira"`, true),
    (`"keita":"tata","traore":"kandia"`, `"singers":["kandia","tata"]`, true),
    (`"keita":"mamadou","traore":"mamadou"`, `"singers":["tata"]`, true),
    (`"keita":"mamadou","traore":"tata"`, `"singers":[]`, false),
    (`"keita":"tata","traore":"mamadou"`, `"musicians":["tata"]`, false),
    (`"keita":"mamadou","traore":"mamadou"`, `"learner":"tata"`, false),
    (`"keita":"tata","traore":"mamadou"`, `"singers":["sira"]`, false),
  )

  with_server(() => {
    elder = record_family(["mamadou", "kandia"])
    tata = `{"name":"Tata","sings":true,"plays":true,"knows":["keita","traore"]}`
    record_performer(elder, "tata", tata)
    record_performer(elder, "sira", `{"name":"Sira","sings":true}`)
    id = enter(elder, invitation(patron: "keita", lineages: ["traore"])).text_at("id")
    party = `{"reciters":{"keita":"tata","traore":"mamadou"},"singers":["tata"],"learner":"sira"}`
    expect decide(elder, [(id, party)]).status() == 200
    for person in ["tata", "sira"] { _ = record_absent(elder, person) }

    reply = decide(elder, [(id, "\{\"reciters\":\{{reciters}},{others}}")])
    expect if is_allowed { reply.status() == 200 } else { reply.text_at("error") == "absent" }
  })
}

test "sending someone who is absent is refused for that, unless the engagement can't be changed" {
  with_server(() => {
    elder = record_family(["mamadou"])
    ids = [0, 1, 2].map(_ => enter(elder, invitation(lineages: ["traore"])).text_at("id"))
    expect withdraw(elder, ids[2]).status() == 200
    _ = record_absent(elder, "mamadou")
    party: Text = `{"reciters":{"traore":"mamadou"}}`
    expect decide(elder, [(ids[1], party)]).text_at("error") == "absent"
    expect decide(elder, [(ids[2], party)]).text_at("error") == "closed"

    set_clock("14:01")
    expect decide(elder, [(ids[1], party)]).text_at("error") == "is_over"
  })
}

test "an absence affects a confirmed party until its people are home again" {
  with_server(() => {
    elder = record_family(["mamadou"])
    id = enter(elder, invitation("kita", lineages: ["traore"])).text_at("id")
    expect elder.put("/absences/b", absence("mamadou", "17:00").finish()).json_at("affects") == "[]"
    expect reread(elder, id).json_at("missing") == "[]"

    changed = elder.put("/absences/b", absence("mamadou", "16:59").finish())
    expect changed.json_at("affects") == json.encode([id])
    expect changed.text_at("performer") == "mamadou"
    expect reread(elder, id).json_at("missing") == `["mamadou"]`
  })
}

test "who is missing goes by the current travel times, and refuses no change to the records" {
  with_server(() => {
    elder = record_family(["mamadou"])
    id = enter(elder, invitation("kita", lineages: ["traore"])).text_at("id")
    expect elder.put("/absences/a", absence("mamadou", "17:00").finish()).status() == 200
    for (minutes, missing) in [(181, `["mamadou"]`), (180, "[]")] {
      place = json.object().put("name", "Kita").put("minutes_from_home", minutes)
      expect elder.put("/places/kita", place.finish()).status() == 200
      record_performer(elder, "ami")
      expect reread(elder, id).json_at("missing") == missing
    }
  })
}

test "`affects` has only this absence's parties that aren't over, by start and then entry" {
  with_server(() => {
    elder = record_family(["mamadou", "balla"])
    ids = [("15:00", "16:00"), ("08:00", "09:00"), ("10:00", "14:00"), ("20:00", "21:00")].map(
      ((starts, ends)) => enter(elder, invitation("bamako", starts, ends, lineages: ["traore"]))
        .text_at("id")
    )
    expect enter(elder, invitation(patron: "keita")).text_at("lead") == "balla"
    expect enter(elder, invitation(lineages: ["traore"])).text_at("status") == "waiting"
    expect elder.put("/absences/evening", absence("mamadou", "19:00").finish()).status() == 200

    set_clock("11:00")
    reply = elder.put("/absences/day", absence("mamadou", ends: "18:00").finish())
    expect reply.json_at("affects") == json.encode([ids[2], ids[0]])
  })
}

test "a party stays as it is, and shows who is missing wherever it's shown" {
  with_server(() => {
    elder = record_family(["mamadou", "ami", "balla"])
    awa = new_relative(elder, "awa")
    booked = enter(awa, invitation(lineages: ["traore"], singers: 1))
    id = booked.text_at("id")
    expect booked.json_at("missing") == "[]"
    expect enter(awa, invitation(patron: "keita")).text_at("lead") == "balla"
    expect not enter(awa, invitation(lineages: ["traore"])).contains("missing")

    for person in ["mamadou", "ami"] { _ = record_absent(awa, person) }
    kill()
    start([])
    expect reread(awa, id).json_at("party") == booked.json_at("party")
    expect reread(awa, id).json_at("missing") == `["ami","mamadou"]`
    expect awa.get("/engagements?missing=true").json_at("engagements.0.missing")
      == `["ami","mamadou"]`
    expect decide(elder, [(id, `{"reciters":{"traore":"mamadou"}}`)]).json_at("0.missing")
      == `["mamadou"]`

    counts = [
      ("missing=true", 1),
      ("missing=false", 3),
      ("missing=true&performer=mamadou&status=confirmed", 1),
      ("missing=true&performer=balla", 0),
      ("missing=true&status=waiting", 0),
      ("missing=true&from=2027-03-03", 0),
    ]

    for (query, count) in counts {
      expect awa.get("/engagements?{query}").int_at("engagements.size") == count
    }
  })
}

test "a learner's attendance leaves out a ceremony for which they were absent" {
  with_server(() => {
    elder = record_family(["mamadou", "sira"])
    for body in [
      invitation(lineages: ["traore"]),
      invitation("bamako", "15:00", "16:00", lineages: ["traore"]),
    ] {
      expect enter(elder, body).text_at("party.learner") == "sira"
    }

    set_clock("17:00")
    expect elder.get("/performers/sira/attendance").int_at("traore") == 2
    expect elder.put("/absences/a", absence("sira", ends: "15:00").finish()).status() == 200
    expect elder.get("/performers/sira/attendance").int_at("traore") == 1
  })
}

test "if an absence is recorded as an invitation is entered, one of the two replies shows it" {
  with_server(() => {
    elder = record_family(["mamadou"])
    awa = new_relative(elder, "awa")
    (entered, saved) = simulate(only: [], () => {
      tasks.all(
        () => enter(elder, invitation(lineages: ["traore"])),
        () => record_absent(awa, "mamadou"),
      )
    })

    is_booked = entered.text_at("status") == "confirmed"
    expect saved.int_at("affects.size") == if is_booked { 1 } else { 0 }
    expect not is_booked or entered.json_at("missing") == "[]"
  })
}

test "a free singer covers for one who is missing, once the elder approves" {
  with_server(() => {
    elder = record_family(["mamadou", "ami"])
    booked = enter(elder, invitation(lineages: ["traore"], singers: 1))
    id = booked.text_at("id")
    expect proposals_for(elder, id).text_at("error") == "not_waiting"
    record_performer(elder, "kandia")
    _ = record_absent(new_relative(elder, "awa"), "ami")
    kill()
    start([])
    expect reread(elder, id).json_at("party") == booked.json_at("party")
    expect elder.get("/engagements?missing=true").json_at("engagements.0.missing") == `["ami"]`

    offered = proposals_for(elder, id)
    expect offered.text_at("proposals.0.decision.parties.{id}.reciters.traore") == "mamadou"
    expect offered.text_at("proposals.0.effects.0.outcome") == "changed"
    expect offered.json_at("proposals.0.effects.0.joining") == `["kandia"]`
    expect offered.json_at("proposals.0.effects.0.leaving") == `["ami"]`

    approved = elder.post("/decisions", offered.json_at("proposals.0.decision"))
    expect approved.json_at("0.missing") == "[]"
    refused = proposals_for(elder, id)
    expect is_refused(refused, 409, "not_waiting")
  })
}

test "with no stand-in the party goes short, unless the absence is removed first" {
  with_server(() => {
    elder = record_family(["mamadou", "ami"])
    id = enter(elder, invitation(lineages: ["traore"], singers: 1)).text_at("id")
    _ = record_absent(elder, "ami")
    expect only_proposal(elder, id, "decision.parties.{id}")
      == `{"reciters":{"traore":"mamadou"},"singers":[],"musicians":[]}`
    expect only_proposal(elder, id, "effects.0.short.singers") == "1"

    decision = only_proposal(elder, id, "decision")
    expect elder.delete("/absences/ami").status() == 204
    expect reread(elder, id).json_at("missing") == "[]"
    refused = elder.post("/decisions", decision)
    expect is_refused(refused, 409, "out_of_date")
  })
}

test "a patron's cover gives up a stranger's wedding, unless the family can divide" {
  with_server(() => {
    elder = record_family(["mamadou", "balla"])
    patron = enter(elder, invitation(patron: "keita")).text_at("id")
    stranger = enter(elder, invitation(lineages: ["traore"])).text_at("id")
    _ = record_absent(elder, "balla")
    expect only_proposal(elder, patron, "decision.parties.{patron}.reciters.keita") == `"mamadou"`
    expect only_proposal(elder, patron, "decision.give_up") == json.encode([stranger])

    record_performer(elder, "kandia")
    expect only_proposal(elder, patron, "decision.parties.{patron}.reciters.keita") == `"mamadou"`
    expect only_proposal(elder, patron, "decision.parties.{stranger}.reciters.traore") == `"kandia"`
    expect only_proposal(elder, patron, "decision.give_up") == "[]"
  })
}

test "a stranger's cover gives nothing up, and with no way the party stays confirmed" {
  with_server(() => {
    elder = record_family(["mamadou", "kandia"])
    expect enter(elder, invitation(patron: "keita")).text_at("lead") == "mamadou"
    id = enter(elder, invitation(lineages: ["traore"])).text_at("id")
    _ = record_absent(elder, "kandia")
    expect proposals_for(elder, id).json_at("proposals") == "[]"
    expect reread(elder, id).text_at("lead") == "kandia"
  })
}

test "a party that the elder sent short takes nobody's singer to become full" {
  with_server(() => {
    elder = record_family(["mamadou", "balla", "ami", "kandia"])
    stranger = enter(elder, invitation(lineages: ["traore"], singers: 1))
    expect stranger.json_at("party.singers") == `["kandia"]`
    id = enter(elder, invitation(patron: "keita", singers: 2)).text_at("id")
    expect decide(elder, [(id, `{"reciters":{"keita":"balla"},"singers":["ami"]}`)]).status() == 200
    _ = record_absent(elder, "balla")
    expect only_proposal(elder, id, "decision.parties")
      == "\{\"{id}\":" + `{"reciters":{"keita":"mamadou"},"singers":["ami"],"musicians":[]}}`
  })
}

test "someone who is missing from a far ceremony can swap with someone at a near one" {
  with_server(() => {
    elder = record_family(["mamadou", "kandia"])
    far = enter(elder, invitation("kita", lineages: ["traore"])).text_at("id")
    near = enter(elder, invitation(lineages: ["traore"])).text_at("id")
    expect elder.put("/absences/a", absence("kandia", ends: "09:00").finish()).status() == 200
    expect elder.post("/decisions", only_proposal(elder, far, "decision")).status() == 200
    expect [far, near].map(id => reread(elder, id).text_at("lead")) == ["mamadou", "kandia"]
  })
}

test "a party has set out, and gets no cover, once one of its people is coming straight on" {
  with_server(() => {
    elder = record_family(["mamadou", "ami"])
    _ = enter(elder, invitation("kita", "10:00", "12:00", lineages: ["traore"]))
    id = enter(elder, invitation("kita", "17:00", "18:00", lineages: ["traore"], singers: 1))
      .text_at("id")
    _ = record_absent(elder, "ami")
    expect only_proposal(elder, id, "decide_by") == `"2027-03-02T12:00:00.000Z"`

    set_clock("12:01")
    refused = proposals_for(elder, id)
    expect is_refused(refused, 409, "too_late")
    expect decide(elder, [(id, `{"reciters":{"traore":"mamadou"}}`)]).json_at("0.missing") == "[]"
  })
}

test "free people take over, though someone in the party or another's learner could" {
  with_server(() => {
    elder = record_family(["ami"])
    for (id, body) in [
      ("djeli", `{"name":"Djeli","sings":true,"knows":["keita"]}`),
      ("fanta", `{"name":"Fanta","sings":true,"knows":["traore"]}`),
      ("sira", `{"name":"Sira","sings":true,"learning":["traore"]}`),
    ] {
      record_performer(elder, id, body)
    }

    expect enter(elder, invitation(lineages: ["traore"])).text_at("party.learner") == "sira"
    id = enter(elder, invitation(patron: "keita", singers: 2)).text_at("id")
    expect decide(elder, [(id, `{"reciters":{"keita":"djeli"},"singers":["ami"]}`)]).status() == 200
    record_performer(elder, "kandia")
    _ = record_absent(elder, "ami")
    expect only_proposal(elder, id, "decision.parties")
      == "\{\"{id}\":" + `{"reciters":{"keita":"djeli"},"singers":["kandia"],"musicians":[]}}`
  })
}

test "the elder gets a choice of free leads for one who is missing" {
  with_server(() => {
    elder = record_family(["balla"])
    id = enter(elder, invitation(patron: "keita")).text_at("id")
    for i in 0..4 {
      record_performer(elder, "p{i}", `{"name":"A reciter","knows":["keita"]}`)
    }

    _ = record_absent(elder, "balla")
    offered = proposals_for(elder, id)
    expect offered.int_at("proposals.size") == 3
    for i in 0..3 {
      expect offered.text_at("proposals.{i}.effects.0.joining.0") == "p{i}"
    }
  })
}

test "a singer beyond what the host asked for is replaced only by someone who is free" {
  is_busy = each(false, true)
  with_server(() => {
    elder = record_family(["balla", "ami", "kandia"])
    id = enter(elder, invitation(patron: "keita")).text_at("id")
    expect decide(elder, [(id, `{"reciters":{"keita":"balla"},"singers":["ami"]}`)]).status() == 200
    if is_busy {
      expect enter(elder, invitation(lineages: ["traore"], singers: 1)).text_at("lead") == "kandia"
    }

    _ = record_absent(elder, "ami")
    expect only_proposal(elder, id, "effects.0.joining")
      == if is_busy { "[]" } else { `["kandia"]` }
    expect only_proposal(elder, id, "decision.give_up") == "[]"
  })
}
