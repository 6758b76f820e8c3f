import json
import time
import server/scenarios { day, move_clock }
import ../helpers/family { record_family, record_patron }
import ../helpers/replies { is_behind, is_refused }
import ../helpers/requests { decide, invitation, reread }
import ../helpers/scenes { account_id, at, new_relative, set_clock, with_server }
import ../helpers/setups { mamadou_alone }

with scenarios

test "a patron's lineages are required, along with any that the invitation adds" {
  with_server(() => {
    awa = new_relative(record_family(), "awa")
    body = invitation("kita", date: 6, patron: "keita", lineages: ["traore", "keita"])
    entered = requests.enter(awa, body)
    expect entered.status() == 201 and entered.json_at("lineages") == `["keita","traore"]`
    expect reread(awa, entered.text_at("id")).body == entered.body
    expect awa.get("/engagements/nothing").status() == 404
  })
}

test "a ceremony keeps the lineages that its patron had when it was entered" {
  with_server(() => {
    elder = record_family()
    earlier = requests.enter(elder, invitation("kita", date: 6, patron: "keita")).text_at("id")
    record_patron(elder, "keita", rank: 1, lineages: ["traore", "keita", "traore"])

    later = requests.enter(elder, invitation("kita", date: 7, patron: "keita"))
    expect later.json_at("lineages") == `["traore","keita"]`
    expect later.json_at("party.reciters") == `{"traore":"mamadou","keita":"mamadou"}`
    expect reread(elder, earlier).json_at("lineages") == `["keita"]`
  })
}

test "a thirteenth lineage is refused and not dropped, and a repeated one counts once" {
  with_server(() => {
    elder = record_family()
    added = List.filled_by(12, i => "branch-{i}")
    for id in added {
      expect elder.put("/lineages/{id}", `{"family":"Keïta"}`).status() == 200
    }

    too_many = invitation("kita", date: 6, patron: "keita", lineages: added)
    expect requests.enter(elder, too_many).text_at("error") == "bad_lineage_count"

    twelve = added[..11] + ["keita", "branch-0"]
    body = invitation("kita", date: 6, patron: "keita", lineages: twelve)
    expect requests.enter(elder, body).int_at("lineages.size") == 12
  })
}

test "an invitation that makes no sense is refused" {
  with_server(() => {
    elder = record_family()
    cases = [
      (invitation("kita", date: 6, lineages: []), "bad_lineage_count"),
      (invitation("kita", date: 6, lineages: ["sissoko"]), "unknown_lineage"),
      (invitation("kita", date: 6, patron: "sissoko"), "unknown_patron"),
      (invitation("mopti", date: 6, patron: "keita"), "unknown_place"),
      (invitation("kita", "14:00", "14:00", date: 6, patron: "keita"), "bad_length"),
      (invitation("kita", "08:00", "14:00", date: 1, patron: "keita"), "has_begun"),
    ]

    for (body, code) in cases { expect requests.enter(elder, body).text_at("error") == code }

    expect elder.get("/engagements").int_at("engagements.size") == 0
  })
}

test "the list is in order of time, and keeps what's over or withdrawn" {
  with_server(() => {
    elder = record_family()
    ids = [9, 2, 5].map(date => {
      body = invitation("kita", date: date, patron: "keita", singers: 20)
      requests.enter(elder, body).text_at("id")
    })

    expect requests.withdraw(elder, ids[0]).text_at("status") == "withdrawn"
    expect requests.withdraw(elder, ids[0]).text_at("error") == "closed"
    expect elder.get("/engagements?status=withdrawn").text_at("engagements.0.id") == ids[0]

    move_clock(day * 2)
    expect elder.get("/engagements").text_at("engagements.0.id") == ids[2]
    expect elder.get("/engagements?from=2027-03-02").text_at("engagements.0.id") == ids[1]
  })
}

test "unless it says otherwise, an invitation asks for a singer and a musician, and adds no lineage" {
  with_server(() => {
    elder = record_family()
    body = json.object()
      .put("occasion", "other")
      .put("host", "A host")
      .put("place", "bamako")
      .put("starts", at("10:00"))
      .put("ends", at("14:00"))
    expect requests.enter(elder, body.finish()).text_at("error") == "bad_lineage_count"

    entered = requests.enter(elder, body.put("patron", "keita").finish())
    expect entered.int_at("singers") == 1 and entered.int_at("musicians") == 1
    expect entered.json_at("party")
      == `{"reciters":{"keita":"mamadou"},"singers":["ami"],"musicians":["fode"],"learner":"sira"}`
  })
}

test "the list has 100 to a page" {
  with_server(() => {
    elder = record_family(["mamadou"])
    var ids = List<Text>()
    for date in reverse 2..103 {
      ids.insert(0, requests.enter(elder, invitation(date: date)).text_at("id"))
    }

    first = elder.get("/engagements")
    expect first.int_at("engagements.size") == 100
    for i in 0..100 { expect first.text_at("engagements.{i}.id") == ids[i] }

    last = elder.get("/engagements?cursor={first.text_at("next").percent_encode()}")
    expect last.int_at("engagements.size") == 1 and last.text_at("engagements.0.id") == ids[100]
    expect last.json_at("next") == "null"
  })
}

test "a relative's withdrawal is signed, frees what was behind it, and can't be undone" {
  with_server(() => {
    elder = record_family(["mamadou"])
    awa = new_relative(elder, "awa")
    patron = requests.enter(awa, invitation(patron: "keita", singers: 1)).text_at("id")
    held = requests.enter(awa, invitation())
    expect is_behind(held, patron)

    set_clock("08:00")
    withdrawn = requests.withdraw(awa, patron)
    expect withdrawn.text_at("closed.by") == account_id("awa")
    closed_at = time.parse(withdrawn.text_at("closed.at")) else panic("it's a time")
    expect (closed_at - at("08:00")).ms().abs() < 1_000
    expect reread(awa, held.text_at("id")).text_at("lead") == "mamadou"
    expect is_refused(decide(elder, [(patron, mamadou_alone)]), 409, "closed")
  })
}
