import server/scenarios { day, move_clock }
import ../scenes { invitation, new_relative, record_family, with_server }

with scenarios

test "a patron's lineages are required, along with any that the invitation adds" {
  with_server(() => {
    awa = new_relative(record_family(), "awa")
    body = invitation("kita", 6, 10, 14).put("patron", "keita").put("lineages", ["traore", "keita"])
    entered = awa.post("/engagements", body.finish())
    expect entered.status() == 201 and entered.json_at("lineages") == `["keita","traore"]`
    expect awa.get("/engagements/{entered.text_at("id")}").body == entered.body
    expect awa.get("/engagements/nothing").status() == 404
  })
}

test "an invitation that makes no sense is refused" {
  with_server(() => {
    elder = record_family()
    cases = [
      (invitation("kita", 6, 10, 14), "bad_lineage_count"),
      (invitation("kita", 6, 10, 14).put("lineages", ["sissoko"]), "unknown_lineage"),
      (invitation("kita", 6, 10, 14).put("patron", "sissoko"), "unknown_patron"),
      (invitation("mopti", 6, 10, 14).put("patron", "keita"), "unknown_place"),
      (invitation("kita", 6, 14, 14).put("patron", "keita"), "bad_length"),
      (invitation("kita", 1, 8, 14).put("patron", "keita"), "has_begun"),
    ]

    for (body, code) in take cases {
      expect elder.post("/engagements", body.finish()).text_at("error") == code
    }

    expect elder.get("/engagements").int_at("engagements.size") == 0
  })
}

test "the list is in order of time, and keeps what's over or withdrawn" {
  with_server(() => {
    elder = record_family()
    ids = [9, 2, 5].map(date => {
      body = invitation("kita", date, 10, 14).put("patron", "keita").put("singers", 20)
      elder.post("/engagements", body.finish()).text_at("id")
    })

    expect elder.post("/engagements/{ids[0]}/withdraw", "").text_at("status") == "withdrawn"
    expect elder.post("/engagements/{ids[0]}/withdraw", "").text_at("error") == "closed"
    expect elder.get("/engagements?status=withdrawn").text_at("engagements.0.id") == ids[0]

    move_clock(day * 2)
    expect elder.get("/engagements").text_at("engagements.0.id") == ids[2]
    expect elder.get("/engagements?from=2027-03-02").text_at("engagements.0.id") == ids[1]
  })
}
