import json
import server/scenarios { kill, start }
import ../scenes { absence, at, enter, new_relative, recital, record_mamadou_alone, with_server }

with scenarios

test "a relative records, changes and removes absences, and they outlast a crash" {
  with_server(() => {
    awa = new_relative(record_mamadou_alone(), "awa")
    saved = awa.put("/absences/fever", absence("mamadou").put("note", "A fever").finish())
    expect saved.status() == 200 and saved.text_at("note") == "A fever"
    expect awa.put("/absences/abroad", absence("mamadou", "08:00", "09:00").finish()).status()
      == 200
    expect awa.put("/absences/fever", absence("mamadou", "07:00", "10:00").finish()).status() == 200

    kill()
    start([])
    abroad = `"abroad":{"performer":"mamadou","starts":"2027-03-02T08:00:00.000Z","ends":"2027-03-02T09:00:00.000Z"}`
    fever = `"fever":{"performer":"mamadou","starts":"2027-03-02T07:00:00.000Z","ends":"2027-03-02T10:00:00.000Z"}`
    expect awa.get("/absences").body == "\{{abroad},{fever}}"

    expect awa.delete("/absences/abroad").status() == 204
    expect awa.delete("/absences/abroad").status() == 404
    expect awa.get("/absences").body == "\{{fever}}"
  })
}

test "an absence may start in the past, and ends after it starts and within 366 days" {
  with_server(() => {
    elder = record_mamadou_alone()
    starts = at("00:00") - 24h * 30
    year = 24h * 366
    for (length, is_fair) in [
      (-1m, false),
      (0s, false),
      (1ms, true),
      (year, true),
      (year + 1ms, false),
    ] {
      body =
        json.object().put("performer", "mamadou").put("starts", starts).put("ends", starts + length)
      reply = elder.put("/absences/a", body.finish())
      expect reply.status() == if is_fair { 200 } else { 400 }
      expect is_fair or reply.text_at("error") == "bad_absence"
    }
  })
}

test "an absence needs a recorded performer, a fit id and a short note" {
  with_server(() => {
    elder = record_mamadou_alone()
    unknown = elder.put("/absences/a", absence("tata").finish())
    expect unknown.status() == 400 and unknown.text_at("error") == "unknown_performer"
    expect unknown.json_at("about") == `["tata"]`
    expect elder.put("/absences/Fever", absence("mamadou").finish()).status() == 404
    for (size, status) in [(0, 200), (120, 200), (121, 400)] {
      body = absence("mamadou").put("note", "ï".repeat(size)).finish()
      expect elder.put("/absences/a", body).status() == status
    }
  })
}

test "each change to an absence puts proposals out of date" {
  with_server(() => {
    elder = record_mamadou_alone()
    id = enter(elder, recital("bamako", "10:00", singers: 1)).text_at("id")
    for until in [some("02:00"), some("03:00"), none] {
      stale = elder.get("/engagements/{id}/proposals").json_at("proposals.0.decision")
      if until is some(ends) {
        expect elder.put("/absences/a", absence("mamadou", "01:00", ends).finish()).status() == 200
      } else {
        expect elder.delete("/absences/a").status() == 204
      }

      expect elder.post("/decisions", stale).text_at("error") == "out_of_date"
    }
  })
}
