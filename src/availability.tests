// The ticket's cases on absences, and the edges of its rules.
import json
import server/scenarios { Reply, TestClient }
import ./scenes { absence, enter, with_server }
import ./cases { naming, record, record_absent, record_only, send, wedding, reread, proposals_for }

with scenarios

test "someone is absent from leaving home until being home again, and touching doesn't count" {
  // The party leaves for Kita at 07:00, and is home at 17:00.
  (starts, ends, is_booked) = each(
    ("00:00", "07:00", true),
    ("00:00", "07:01", false),
    ("11:00", "11:01", false),
    ("16:59", "23:00", false),
    ("17:00", "23:00", true),
  )

  with_server(() => {
    elder = record_only(["mamadou"])
    expect elder.put("/absences/a", absence("mamadou", starts, ends).finish()).status() == 200
    expect enter(elder, wedding("kita")).text_at("status")
      == if is_booked { "confirmed" } else { "waiting" }
  })
}

test "nobody can send someone who is absent, and they're booked once the absence allows" {
  is_removed = each(false, true)
  with_server(() => {
    elder = record_only(["mamadou"])
    expect elder.put("/absences/a", absence("mamadou", ends: "07:01").finish()).status() == 200
    entered = enter(elder, wedding("kita"))
    id = entered.text_at("id")
    expect entered.text_at("obstacle.reason") == "short_of_people"
    expect proposals_for(elder, id).json_at("proposals") == "[]"

    refused = send(elder, [(id, `{"reciters":{"traore":"mamadou"}}`)])
    expect refused.status() == 409 and refused.text_at("error") == "absent"
    expect refused.json_at("about") == json.encode([id, "mamadou"])

    if is_removed {
      expect elder.delete("/absences/a").status() == 204
    } else {
      expect elder.put("/absences/a", absence("mamadou", ends: "07:00").finish()).status() == 200
    }

    expect reread(elder, id).text_at("lead") == "mamadou"
  })
}

test "an absent learner gets no place, from the service or in a proposal" {
  with_server(() => {
    elder = record_only(["mamadou", "kandia", "sira"])
    _ = record_absent(elder, "sira")
    expect enter(elder, wedding()).json_at("party")
      == `{"reciters":{"traore":"kandia"},"singers":[],"musicians":[]}`
    id = enter(elder, wedding(singers: 2)).text_at("id")
    offered = proposals_for(elder, id)
    expect offered.int_at("proposals.size") > 0 and not offered.contains("sira")
  })
}

test "someone who is absent gets no new duty in the party that they're in" {
  with_server(() => {
    elder = record_only(["mamadou", "kandia"])
    booked = enter(elder, wedding(singers: 1)).text_at("id")
    party = `{"reciters":{"traore":"mamadou"},"singers":["kandia"],"musicians":[]}`
    expect send(elder, [(booked, party)]).status() == 200
    _ = record_absent(elder, "kandia")

    patron = enter(elder, naming()).text_at("id")
    offered = proposals_for(elder, patron)
    expect offered.int_at("proposals.size") == 1
    expect offered.json_at("proposals.0.decision.give_up") == json.encode([booked])

    refused = send(elder, [
      (patron, `{"reciters":{"keita":"mamadou"}}`),
      (booked, `{"reciters":{"traore":"kandia"},"singers":["kandia"]}`),
    ])

    expect refused.status() == 409 and refused.text_at("error") == "absent"
    expect refused.json_at("about") == json.encode([booked, "kandia"])
    expect reread(elder, booked).json_at("party") == party
    expect reread(elder, patron).text_at("status") == "waiting"
  })
}

test "the elder may leave someone who is absent with what they have, and with nothing else" {
  // Tata recites the Keïta lineage and sings, and Sira is the learner.
  (reciters, others, is_allowed) = each(
    (`"keita":"tata","traore":"mamadou"`, `"singers":["tata"],"learner":"sira"`, true),
    (`"keita":"tata","traore":"kandia"`, `"singers":["kandia","tata"]`, true),
    (`"keita":"mamadou","traore":"mamadou"`, `"singers":["tata"]`, true),
    (`"keita":"mamadou","traore":"tata"`, `"singers":[]`, false),
    (`"keita":"tata","traore":"mamadou"`, `"musicians":["tata"]`, false),
    (`"keita":"mamadou","traore":"mamadou"`, `"learner":"tata"`, false),
    (`"keita":"tata","traore":"mamadou"`, `"singers":["sira"]`, false),
  )

  with_server(() => {
    elder = record_only(["mamadou", "kandia"])
    tata = `{"name":"Tata","sings":true,"plays":true,"knows":["keita","traore"]}`
    expect elder.put("/performers/tata", tata).status() == 200
    expect elder.put("/performers/sira", `{"name":"Sira","sings":true}`).status() == 200
    id = enter(elder, naming().put("lineages", ["traore"])).text_at("id")
    party = `{"reciters":{"keita":"tata","traore":"mamadou"},"singers":["tata"],"learner":"sira"}`
    expect send(elder, [(id, party)]).status() == 200
    for person in ["tata", "sira"] { _ = record_absent(elder, person) }

    reply = send(elder, [(id, "\{\"reciters\":\{{reciters}},{others}}")])
    expect if is_allowed { reply.status() == 200 } else { reply.text_at("error") == "absent" }
  })
}
