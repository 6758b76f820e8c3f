import json
import server/scenarios
import ./helpers/family { record_family, record_performer }
import ./helpers/requests { enter, invitation, proposals_for, reread }
import ./helpers/scenes { with_server }
import ./helpers/setups { enter_clash }

with scenarios

test "the effects say who moves and who goes short, and the diary then agrees" {
  with_server(() => {
    elder = record_family()
    (stranger, patron) = enter_clash(elder)
    record_performer(elder, "tata", `{"name":"Tata","knows":["keita"]}`)
    offered = proposals_for(elder, patron)
    expect offered.int_at("proposals.0.effects.size") == 2
    fields: List<(Text, Text)> = [
      ("0.engagement", json.quote(patron)),
      ("0.outcome", `"booked"`),
      ("0.joining", `["tata","kandia","fode"]`),
      ("1.engagement", json.quote(stranger)),
      ("1.outcome", `"changed"`),
      ("1.joining", "[]"),
      ("1.leaving", `["fode"]`),
      ("1.short", `{"lineages":[],"singers":0,"musicians":1}`),
    ]

    for (path, value) in fields {
      expect offered.json_at("proposals.0.effects.{path}") == value
    }

    expect elder.post("/decisions", offered.json_at("proposals.0.decision")).status() == 200
    expect reread(elder, patron).json_at("party")
      == `{"reciters":{"keita":"tata"},"singers":["kandia"],"musicians":["fode"]}`
    expect reread(elder, stranger).json_at("party")
      == `{"reciters":{"keita":"mamadou"},"singers":["ami"],"musicians":[],"learner":"sira"}`
  })
}

test "people whom a proposal frees may go to a waiting invitation that it doesn't name" {
  with_server(() => {
    elder = record_family()
    _ = enter(elder, invitation("bamako", "10:00", "20:00", date: 6, singers: 1, musicians: 1))
    evening = enter(
      elder,
      invitation("bamako", "18:00", "20:00", date: 6, singers: 1, musicians: 1),
    ).text_at("id")
    patron =
      enter(elder, invitation(date: 6, patron: "keita", singers: 1, musicians: 1)).text_at("id")
    offered = proposals_for(elder, patron)
    expect not offered.contains(evening)

    expect elder.post("/decisions", offered.json_at("proposals.0.decision")).status() == 200
    expect reread(elder, evening).text_at("status") == "confirmed"
  })
}
