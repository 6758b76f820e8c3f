// Proposals for a confirmed party that has someone missing.
import json
import server/scenarios { kill, start }
import ./helpers/family { record_family, record_performer }
import ./helpers/replies { is_refused, only_proposal }
import ./helpers/requests {
  absence, decide, enter, invitation, proposals_for, record_absent, reread,
}
import ./helpers/scenes { new_relative, set_clock, with_server }

with scenarios

test "a free singer covers for one who is missing, once the elder approves" {
  with_server(() => {
    elder = record_family(["mamadou", "ami"])
    booked = enter(elder, invitation(lineages: ["traore"], singers: 1))
    id = booked.text_at("id")
    expect proposals_for(elder, id).text_at("error") == "not_waiting"
    record_performer(elder, "kandia")
    _ = record_absent(new_relative(elder, "awa"), "ami")
    kill()
    start([])
    expect reread(elder, id).json_at("party") == booked.json_at("party")
    expect elder.get("/engagements?missing=true").json_at("engagements.0.missing") == `["ami"]`

    offered = proposals_for(elder, id)
    expect offered.text_at("proposals.0.decision.parties.{id}.reciters.traore") == "mamadou"
    expect offered.text_at("proposals.0.effects.0.outcome") == "changed"
    expect offered.json_at("proposals.0.effects.0.joining") == `["kandia"]`
    expect offered.json_at("proposals.0.effects.0.leaving") == `["ami"]`

    approved = elder.post("/decisions", offered.json_at("proposals.0.decision"))
    expect approved.json_at("0.missing") == "[]"
    refused = proposals_for(elder, id)
    expect is_refused(refused, 409, "not_waiting")
  })
}

test "with no stand-in the party goes short, unless the absence is removed first" {
  with_server(() => {
    elder = record_family(["mamadou", "ami"])
    id = enter(elder, invitation(lineages: ["traore"], singers: 1)).text_at("id")
    _ = record_absent(elder, "ami")
    expect only_proposal(elder, id, "decision.parties.{id}")
      == `{"reciters":{"traore":"mamadou"},"singers":[],"musicians":[]}`
    expect only_proposal(elder, id, "effects.0.short.singers") == "1"

    decision = only_proposal(elder, id, "decision")
    expect elder.delete("/absences/ami").status() == 204
    expect reread(elder, id).json_at("missing") == "[]"
    refused = elder.post("/decisions", decision)
    expect is_refused(refused, 409, "out_of_date")
  })
}

test "a patron's cover gives up a stranger's wedding, unless the family can divide" {
  with_server(() => {
    elder = record_family(["mamadou", "balla"])
    patron = enter(elder, invitation(patron: "keita")).text_at("id")
    stranger = enter(elder, invitation(lineages: ["traore"])).text_at("id")
    _ = record_absent(elder, "balla")
    expect only_proposal(elder, patron, "decision.parties.{patron}.reciters.keita") == `"mamadou"`
    expect only_proposal(elder, patron, "decision.give_up") == json.encode([stranger])

    record_performer(elder, "kandia")
    expect only_proposal(elder, patron, "decision.parties.{patron}.reciters.keita") == `"mamadou"`
    expect only_proposal(elder, patron, "decision.parties.{stranger}.reciters.traore") == `"kandia"`
    expect only_proposal(elder, patron, "decision.give_up") == "[]"
  })
}

test "a stranger's cover gives nothing up, and with no way the party stays confirmed" {
  with_server(() => {
    elder = record_family(["mamadou", "kandia"])
    expect enter(elder, invitation(patron: "keita")).text_at("lead") == "mamadou"
    id = enter(elder, invitation(lineages: ["traore"])).text_at("id")
    _ = record_absent(elder, "kandia")
    expect proposals_for(elder, id).json_at("proposals") == "[]"
    expect reread(elder, id).text_at("lead") == "kandia"
  })
}

test "a party that the elder sent short takes nobody's singer to become full" {
  with_server(() => {
    elder = record_family(["mamadou", "balla", "ami", "kandia"])
    stranger = enter(elder, invitation(lineages: ["traore"], singers: 1))
    expect stranger.json_at("party.singers") == `["kandia"]`
    id = enter(elder, invitation(patron: "keita", singers: 2)).text_at("id")
    expect decide(elder, [(id, `{"reciters":{"keita":"balla"},"singers":["ami"]}`)]).status() == 200
    _ = record_absent(elder, "balla")
    expect only_proposal(elder, id, "decision.parties")
      == "\{\"{id}\":" + `{"reciters":{"keita":"mamadou"},"singers":["ami"],"musicians":[]}}`
  })
}

test "someone who is missing from a far ceremony can swap with someone at a near one" {
  with_server(() => {
    elder = record_family(["mamadou", "kandia"])
    far = enter(elder, invitation("kita", lineages: ["traore"])).text_at("id")
    near = enter(elder, invitation(lineages: ["traore"])).text_at("id")
    expect elder.put("/absences/a", absence("kandia", ends: "09:00").finish()).status() == 200
    expect elder.post("/decisions", only_proposal(elder, far, "decision")).status() == 200
    expect [far, near].map(id => reread(elder, id).text_at("lead")) == ["mamadou", "kandia"]
  })
}

test "a party has set out, and gets no cover, once one of its people is coming straight on" {
  with_server(() => {
    elder = record_family(["mamadou", "ami"])
    _ = enter(elder, invitation("kita", "10:00", "12:00", lineages: ["traore"]))
    id = enter(elder, invitation("kita", "17:00", "18:00", lineages: ["traore"], singers: 1))
      .text_at("id")
    _ = record_absent(elder, "ami")
    expect only_proposal(elder, id, "decide_by") == `"2027-03-02T12:00:00.000Z"`

    set_clock("12:01")
    refused = proposals_for(elder, id)
    expect is_refused(refused, 409, "too_late")
    expect decide(elder, [(id, `{"reciters":{"traore":"mamadou"}}`)]).json_at("0.missing") == "[]"
  })
}

test "free people take over, though someone in the party or another's learner could" {
  with_server(() => {
    elder = record_family(["ami"])
    for (id, body) in [
      ("djeli", `{"name":"Djeli","sings":true,"knows":["keita"]}`),
      ("fanta", `{"name":"Fanta","sings":true,"knows":["traore"]}`),
      ("sira", `{"name":"Sira","sings":true,"learning":["traore"]}`),
    ] {
      record_performer(elder, id, body)
    }

    expect enter(elder, invitation(lineages: ["traore"])).text_at("party.learner") == "sira"
    id = enter(elder, invitation(patron: "keita", singers: 2)).text_at("id")
    expect decide(elder, [(id, `{"reciters":{"keita":"djeli"},"singers":["ami"]}`)]).status() == 200
    record_performer(elder, "kandia")
    _ = record_absent(elder, "ami")
    expect only_proposal(elder, id, "decision.parties")
      == "\{\"{id}\":" + `{"reciters":{"keita":"djeli"},"singers":["kandia"],"musicians":[]}}`
  })
}

test "the elder gets a choice of free leads for one who is missing" {
  with_server(() => {
    elder = record_family(["balla"])
    id = enter(elder, invitation(patron: "keita")).text_at("id")
    for i in 0..4 {
      record_performer(elder, "p{i}", `{"name":"A reciter","knows":["keita"]}`)
    }

    _ = record_absent(elder, "balla")
    offered = proposals_for(elder, id)
    expect offered.int_at("proposals.size") == 3
    for i in 0..3 {
      expect offered.text_at("proposals.{i}.effects.0.joining.0") == "p{i}"
    }
  })
}

test "a singer beyond what the host asked for is replaced only by someone who is free" {
  is_busy = each(false, true)
  with_server(() => {
    elder = record_family(["balla", "ami", "kandia"])
    id = enter(elder, invitation(patron: "keita")).text_at("id")
    expect decide(elder, [(id, `{"reciters":{"keita":"balla"},"singers":["ami"]}`)]).status() == 200
    if is_busy {
      expect enter(elder, invitation(lineages: ["traore"], singers: 1)).text_at("lead") == "kandia"
    }

    _ = record_absent(elder, "ami")
    expect only_proposal(elder, id, "effects.0.joining")
      == if is_busy { "[]" } else { `["kandia"]` }
    expect only_proposal(elder, id, "decision.give_up") == "[]"
  })
}
