import json
import tasks
import server/scenarios { kill, start }
import ../helpers/family { record_family, record_performer }
import ../helpers/replies { is_refused }
import ../helpers/requests { absence, enter, invitation, reread }
import ../helpers/scenes { at, new_relative, set_clock, with_server }

with scenarios

test "a relative records, changes and removes absences, and they outlast a crash" {
  with_server(() => {
    awa = new_relative(record_family(["mamadou"]), "awa")
    saved = awa.put("/absences/fever", absence("mamadou").put("note", "A fever").finish())
    expect saved.status() == 200 and saved.text_at("note") == "A fever"
    expect awa.put("/absences/abroad", absence("mamadou", "08:00", "09:00").finish()).status()
      == 200
    expect awa.put("/absences/fever", absence("mamadou", "07:00", "10:00").finish()).status() == 200

    kill()
    start([])
    abroad = `"abroad":{"performer":"mamadou","starts":"2027-03-02T08:00:00.000Z","ends":"2027-03-02T09:00:00.000Z"}`
    fever = `"fever":{"performer":"mamadou","starts":"2027-03-02T07:00:00.000Z","ends":"2027-03-02T10:00:00.000Z"}`
    expect awa.get("/absences").body == "\{{abroad},{fever}}"

    expect awa.delete("/absences/abroad").status() == 204
    expect awa.delete("/absences/abroad").status() == 404
    expect awa.get("/absences").body == "\{{fever}}"
  })
}

test "an absence may start in the past, and ends after it starts and within 366 days" {
  with_server(() => {
    elder = record_family(["mamadou"])
    starts = at("00:00") - 24h * 30
    year = 24h * 366
    for (length, is_fair) in [
      (-1m, false),
      (0s, false),
      (1ms, true),
      (year, true),
      (year + 1ms, false),
    ] {
      body =
        json.object().put("performer", "mamadou").put("starts", starts).put("ends", starts + length)
      reply = elder.put("/absences/a", body.finish())
      expect reply.status() == if is_fair { 200 } else { 400 }
      expect is_fair or reply.text_at("error") == "bad_absence"
    }
  })
}

test "an absence needs a recorded performer, a fit id and a short note" {
  with_server(() => {
    elder = record_family(["mamadou"])
    unknown = elder.put("/absences/a", absence("tata").finish())
    expect is_refused(unknown, 400, "unknown_performer")
    expect unknown.json_at("about") == `["tata"]`
    expect elder.put("/absences/Fever", absence("mamadou").finish()).status() == 404
    for (size, status) in [(0, 200), (120, 200), (121, 400)] {
      body = absence("mamadou").put("note", "ï".repeat(size)).finish()
      expect elder.put("/absences/a", body).status() == status
    }
  })
}

test "an absence's id can't be used for another performer until it's deleted" {
  with_server(() => {
    elder = record_family(["mamadou"])
    awa = new_relative(elder, "awa")
    record_performer(elder, "ami")
    expect awa.put("/absences/fever", absence("mamadou").finish()).status() == 200
    id = enter(awa, invitation()).text_at("id")
    listed = awa.get("/absences").body
    for client in [awa, elder] {
      refused = client.put("/absences/fever", absence("ami").finish())
      expect is_refused(refused, 409, "id_in_use")
      expect refused.json_at("about") == `["fever","mamadou"]`
      expect awa.get("/absences").body == listed
      expect reread(awa, id).text_at("status") == "waiting"
    }

    next_day = json.object()
      .put("performer", "mamadou")
      .put("starts", at("00:00") + 24h)
      .put("ends", at("00:00") + 48h)
    expect awa.put("/absences/fever", next_day.finish()).status() == 200
    expect reread(awa, id).text_at("lead") == "mamadou"

    expect awa.delete("/absences/fever").status() == 204
    expect awa.put("/absences/fever", absence("ami").finish()).status() == 200
  })
}

test "an absence that's over keeps its id, and bad input is refused for that first" {
  with_server(() => {
    elder = record_family(["mamadou"])
    record_performer(elder, "ami")
    expect elder.put("/absences/fever", absence("mamadou", ends: "01:00").finish()).status() == 200
    set_clock("02:00")
    for (body, code) in [
      (absence("ami").finish(), "id_in_use"),
      (absence("ami", "03:00", "03:00").finish(), "bad_absence"),
      (absence("tata").finish(), "unknown_performer"),
    ] {
      expect elder.put("/absences/fever", body).text_at("error") == code
    }
  })
}

test "if two relatives use one id for two performers at once, only one absence is saved" {
  with_server(() => {
    elder = record_family(["mamadou"])
    awa = new_relative(elder, "awa")
    record_performer(elder, "ami")
    (his, hers) = simulate(only: [], () => {
      tasks.all(
        () => elder.put("/absences/fever", absence("mamadou").finish()),
        () => awa.put("/absences/fever", absence("ami").finish()),
      )
    })

    is_his = awa.get("/absences").text_at("fever.performer") == "mamadou"
    expect (his.status(), hers.status()) == if is_his { (200, 409) } else { (409, 200) }
  })
}
