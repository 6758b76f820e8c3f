// Moving a ceremony to another time.
import json
import tasks
import server/scenarios { kill, move_clock, start }
import ./helpers/family { record_family, record_patron, record_performer }
import ./helpers/replies { is_refused, is_short }
import ./helpers/requests {
  decide, enter, invitation, move, proposals_for, record_absent, reread, withdraw,
}
import ./helpers/scenes {
  at, monday, new_relative, saturday, set_clock, sunday, thursday, wednesday, with_server,
}
import ./helpers/setups { send_mamadou_to_kita }

with scenarios

test "a moved wedding keeps its id and its party, though a smaller one could now serve" {
  with_server(() => {
    elder = record_family(["mamadou"])
    record_performer(elder, "ami")
    first = enter(elder, invitation(date: sunday, singers: 1))
    id = first.text_at("id")
    second = enter(elder, invitation(date: wednesday)).text_at("id")
    kandia = `{"name":"Kandia","sings":true,"knows":["keita"]}`
    record_performer(elder, "kandia", kandia)

    moved = move(elder, id, "15:00", "21:00", date: thursday)
    expect moved.status() == 200 and moved.text_at("status") == "confirmed"
    expect moved.json_at("party")
      == `{"reciters":{"keita":"mamadou"},"singers":["ami"],"musicians":[]}`
    expect moved.body == first.body.replace("07T10", "11T15").replace("07T14", "11T21")

    for _ in 0..2 {
      expect reread(elder, id).body == moved.body
      listed = elder.get("/engagements")
      expect listed.int_at("engagements.size") == 2
      expect [0, 1].map(i => listed.text_at("engagements.{i}.id")) == [second, id]
      kill()
      start([])
    }
  })
}

test "moving either of two clashing weddings lets both be served" {
  (which, date) = each((0, saturday), (1, monday))
  with_server(() => {
    elder = record_family(["mamadou"])
    ids = [0, 1].map(_ => enter(elder, invitation(date: sunday)).text_at("id"))
    expect is_short(reread(elder, ids[1]))

    expect move(elder, ids[which], date: date).text_at("lead") == "mamadou"
    for id in ids { expect reread(elder, id).text_at("lead") == "mamadou" }
  })
}

test "a moved invitation keeps its place in the order of entry" {
  with_server(() => {
    elder = record_family(["mamadou"])
    ids = [sunday, monday, sunday, monday].map(
      date => enter(elder, invitation(date: date)).text_at("id")
    )
    (b, c, d) = (ids[1], ids[2], ids[3])
    moved = move(elder, c, date: monday)
    expect is_short(moved) and reread(elder, c).body == moved.body

    expect decide(elder, give_up: [b]).status() == 200
    expect [c, d].map(id => reread(elder, id).text_at("status")) == ["confirmed", "waiting"]
  })
}

test "a moved ceremony keeps the lineages that its patron had when it was entered" {
  with_server(() => {
    elder = record_family(["balla"])
    id = enter(elder, invitation(date: sunday, patron: "keita")).text_at("id")
    record_patron(elder, "keita", rank: 1, lineages: ["keita", "traore"])

    moved = move(elder, id, "11:00", "15:00", date: sunday)
    expect moved.text_at("lead") == "balla" and moved.json_at("lineages") == `["keita"]`
  })
}

test "a move that isn't the elder's, or makes no sense, is refused and changes nothing" {
  with_server(() => {
    elder = record_family(["mamadou"])
    booked = enter(elder, invitation(date: sunday))
    id = booked.text_at("id")
    expect move(new_relative(elder, "awa"), id, date: monday).status() == 403
    expect reread(elder, id).body == booked.body

    later = at("10:00", monday)
    for (starts, ends, code) in [
      (later, later, "bad_length"),
      (later, later - 1h, "bad_length"),
      (later, later + 336h + 1s, "bad_length"),
      (Clock.now() - 1h, Clock.now() + 3h, "has_begun"),
    ] {
      times = json.object().put("starts", starts).put("ends", ends)
      expect is_refused(elder.post("/engagements/{id}/move", times.finish()), 400, code)
      expect reread(elder, id).body == booked.body
    }

    for field in ["starts", "ends"] {
      body = json.object().put(field, at("12:00", sunday)).finish()
      expect elder.post("/engagements/{id}/move", body).status() == 400
    }

    expect move(elder, "nothing", date: monday).status() == 404
    longest = json.object().put("starts", later).put("ends", later + 336h)
    expect elder.post("/engagements/{id}/move", longest.finish()).status() == 200
  })
}

test "an engagement that was given up or withdrawn can't be moved" {
  with_server(() => {
    elder = record_family(["mamadou"])
    ids = [0, 1].map(_ => enter(elder, invitation(date: sunday)).text_at("id"))
    expect withdraw(elder, ids[1]).status() == 200
    expect decide(elder, give_up: [ids[0]]).status() == 200
    for id in ids {
      expect is_refused(move(elder, id, date: monday), 409, "closed")
    }

    move_clock(at("11:00", sunday) - Clock.now())
    for id in ids {
      expect is_refused(move(elder, id, date: monday), 409, "closed")
    }
  })
}

test "a ceremony that has begun can't be moved, whether it's confirmed or waiting" {
  (now, singers) = (each("10:01", "14:01"), each(0, 1))
  with_server(() => {
    elder = record_family(["mamadou"])
    id = enter(elder, invitation(singers: singers)).text_at("id")
    set_clock(now)
    expect is_refused(move(elder, id, date: 3), 400, "has_begun")
  })
}

test "a party isn't moved to where one of its people lacks the time to travel" {
  // He's in Bamako from 10:00 to 14:00, which is three hours from Kita.
  (from, to, is_allowed) =
    each((5, 7, true), (6, 8, false), (11, 13, false), (16, 18, false), (17, 19, true))
  with_server(() => {
    elder = record_family(["mamadou"])
    other = enter(elder, invitation(date: sunday)).text_at("id")
    id = enter(elder, invitation("kita", "10:00", "12:00", patron: "keita")).text_at("id")
    before = elder.get("/engagements").body
    reply = move(elder, id, "{from}:00", "{to}:00", date: sunday)
    if is_allowed {
      expect reply.text_at("lead") == "mamadou"
    } else {
      expect is_refused(reply, 409, "double_booked")
      expect reply.json_at("about") == json.encode([id, other, "mamadou"])
      expect elder.get("/engagements").body == before
    }
  })
}

test "a party isn't moved to a time when its learner is expected elsewhere" {
  with_server(() => {
    elder = record_family(["mamadou", "kandia", "sira"])
    first = enter(elder, invitation(lineages: ["traore"])).text_at("id")
    second =
      enter(elder, invitation("bamako", "15:00", "16:00", lineages: ["traore"])).text_at("id")
    party: Text = `{"reciters":{"traore":"mamadou"},"learner":"sira"}`
    expect decide(elder, [(second, party)]).status() == 200
    expect move(elder, second, "13:00", "14:00").json_at("about")
      == json.encode([second, first, "sira"])
  })
}

test "a move can leave someone missing, and another can bring them back" {
  with_server(() => {
    elder = record_family(["balla"])
    id = enter(elder, invitation(date: sunday, patron: "keita")).text_at("id")
    record_performer(elder, "mamadou")
    _ = record_absent(elder, "balla")

    moved = move(elder, id, "10:00", "14:00")
    expect moved.text_at("lead") == "balla" and moved.json_at("missing") == `["balla"]`
    expect proposals_for(elder, id).json_at("proposals.0.effects.0.joining") == `["mamadou"]`
    held = enter(elder, invitation(lineages: ["traore"]))
    expect held.text_at("obstacle.engagement") == id

    expect move(elder, id, date: monday).json_at("missing") == "[]"
    expect reread(elder, held.text_at("id")).text_at("lead") == "mamadou"
  })
}

test "a waiting invitation may be moved too early to leave home for, and a party only anyway" {
  with_server(() => {
    elder = record_family(["mamadou"])
    ids = [0, 1].map(_ => enter(elder, invitation("kita", "18:00", "20:00")).text_at("id"))
    set_clock("08:00")
    expect move(elder, ids[1], "09:00", "10:00").text_at("obstacle.reason") == "too_late"
    expect is_refused(move(elder, ids[0], "09:00", "10:00"), 409, "too_late")
    expect move(elder, ids[0], "09:00", "10:00", anyway: true).text_at("lead") == "mamadou"
  })
}

test "a move that leaves a party too little time to get there is refused, and keeps nobody away" {
  with_server(() => {
    elder = record_family(["mamadou"])
    booked = enter(elder, invitation("kayes", date: wednesday))
    id = booked.text_at("id")
    set_clock("08:00")
    refused = move(elder, id, "09:00", "11:00")
    expect is_refused(refused, 409, "too_late") and refused.json_at("about") == json.encode([id])
    expect reread(elder, id).body == booked.body
    expect enter(elder, invitation("bamako", "11:00", "12:00")).text_at("lead") == "mamadou"
  })
}

test "a party is moved as early as it can leave home for, and earlier if the elder says anyway" {
  with_server(() => {
    elder = record_family(["mamadou"])
    id = enter(elder, invitation("kayes", date: wednesday)).text_at("id")
    set_clock("08:00")
    expect is_refused(move(elder, id, "17:59", "20:00"), 409, "too_late")
    expect is_refused(move(elder, id, "17:59", "20:00", anyway: false), 409, "too_late")
    expect move(elder, id, "18:01", "20:00").status() == 200

    moved = move(elder, id, "09:00", "11:00", anyway: true)
    expect moved.text_at("status") == "confirmed" and moved.text_at("lead") == "mamadou"

    // He now counts as having set out, so nothing checks that he can be there sooner still.
    expect move(elder, id, "08:30", "11:00").status() == 200
  })
}

test "a move's other refusals come before `too_late`, and `anyway` skips none of them" {
  (starts, ends, code) = each(
    ("09:00", "11:00", "double_booked"),
    ("09:00", "09:00", "bad_length"),
    ("07:00", "11:00", "has_begun"),
  )

  with_server(() => {
    elder = record_family(["mamadou"])
    id = enter(elder, invitation("kayes", date: wednesday)).text_at("id")
    _ = enter(elder, invitation("bamako", "11:00", "13:00"))
    set_clock("08:00")
    expect move(elder, id, starts, ends).text_at("error") == code
    expect move(elder, id, starts, ends, anyway: true).text_at("error") == code
  })
}

test "a move is refused if someone who was called back can't be home for it" {
  with_server(() => {
    elder = record_family(["mamadou"])
    far = enter(elder, invitation("kayes", "18:00", "20:00")).text_at("id")
    near = enter(elder, invitation(date: wednesday)).text_at("id")
    set_clock("08:01")
    expect decide(elder, give_up: [far]).status() == 200
    expect is_refused(move(elder, near, "17:00", "21:00"), 409, "too_late")
    expect move(elder, near, "18:30", "21:00").text_at("lead") == "mamadou"
  })
}

test "a move is refused for someone who is still at home, though another of the party has set out" {
  // Mamadou is coming straight on from Kita, and Ami has to leave home two hours before the start.
  (starts, is_allowed) = each(("15:29", false), ("15:31", true))
  with_server(() => {
    elder = send_mamadou_to_kita()
    record_performer(elder, "ami")
    id = enter(elder, invitation("kangaba", "16:00", "18:00", singers: 1)).text_at("id")
    set_clock("13:30")
    reply = move(elder, id, starts, "18:00")
    expect if is_allowed { reply.status() == 200 } else { is_refused(reply, 409, "too_late") }
  })
}

test "if the elder moves a wedding as a relative enters another then, only one gets Mamadou" {
  with_server(() => {
    elder = record_family(["mamadou"])
    awa = new_relative(elder, "awa")
    id = enter(elder, invitation(date: sunday)).text_at("id")
    (moved, entered) = simulate(only: [], () => {
      tasks.all(() => move(elder, id, date: monday), () => enter(awa, invitation(date: monday)))
    })

    if entered.text_at("status") == "confirmed" {
      expect is_refused(moved, 409, "double_booked")
    } else {
      expect moved.text_at("lead") == "mamadou"
    }
  })
}
