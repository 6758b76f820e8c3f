// Trying the waiting invitations again when a patron's ceremony that held them up has ended.
import json
import random
import tasks
import server/scenarios { Reply, TestClient, kill, move_clock, start, wait }
import ./helpers/family { record_family, record_patron, record_performer }
import ./helpers/replies { first_proposal, is_behind, is_refused, is_short, only_proposal }
import ./helpers/requests { absence, enter, invitation, move, proposals_for, record_absent, reread }
import ./helpers/scenes { at, logged_in, set_clock, with_server }
import ./main

with scenarios

// The patron's ceremony, in Kita from 10:00 to 12:00, waits for a singer and holds up the other.
fn enter_patron_then(client: TestClient, other: Str) -> (Text, Text) {
  set_clock("06:00")
  patron = enter(client, invitation("kita", "10:00", "12:00", patron: "keita", singers: 1))
  held = enter(client, other)
  expect is_short(patron) and is_behind(held, patron.text_at("id"))
  (patron.text_at("id"), held.text_at("id"))
}

test "when a patron's ceremony ends unserved, what it held up is booked with no request" {
  with_server(() => {
    elder = record_family(["mamadou"])
    (patron, held) = enter_patron_then(elder, invitation("bamako", "14:00", "16:00"))
    wait(5h + 59m)
    expect is_behind(reread(elder, held), patron)

    wait(2m)
    expect reread(elder, held).text_at("lead") == "mamadou"
    kill()
    start([])
    expect reread(elder, held).text_at("status") == "confirmed"
    expect reread(elder, patron).text_at("status") == "waiting"
  })
}

test "if the server was stopped as that ceremony ended, it tries when it starts" {
  (started_at, is_in_time) = each(("13:00", true), ("14:30", false))
  with_server(() => {
    elder = record_family(["mamadou"])
    (_, held) = enter_patron_then(elder, invitation("bamako", "14:00", "16:00"))
    set_clock("11:00")
    kill()
    set_clock(started_at)
    start([])
    wait(1m)
    shown = reread(elder, held)
    expect shown.text_at("status") == if is_in_time { "confirmed" } else { "waiting" }
    expect is_in_time or shown.text_at("obstacle.reason") == "too_late"
  })
}

test "a try as time passes puts a proposal out of date only if it books something" {
  singers = each(0, 1)
  with_server(() => {
    elder = record_family(["mamadou"])
    _ = enter_patron_then(elder, invitation("bamako", "14:00", "16:00", singers: singers))
    evening = enter(elder, invitation("bamako", "20:00", "22:00", singers: 1)).text_at("id")
    decision = first_proposal(elder, evening)
    wait(6h + 1m)
    kill()
    start([])
    wait(1m)
    expect elder.post("/decisions", decision).status() == if singers == 0 { 409 } else { 200 }
  })
}

test "a try as time passes books nobody who is on the road home" {
  with_server(() => {
    elder = record_family(["mamadou"])
    expect enter(elder, invitation("kita", "09:55", "11:55")).text_at("lead") == "mamadou"
    (_, held) = enter_patron_then(elder, invitation("kangaba", "15:15", "17:15"))
    wait(6h + 1m)
    expect is_short(reread(elder, held))
  })
}

test "whatever fails as that ceremony ends, and whoever asks then, the one held up gets its turn" {
  set_time_limit(5m)
  with_server(() => {
    elder = record_family(["mamadou"])
    (_, held) = enter_patron_then(elder, invitation("bamako", "14:00", "16:00"))
    set_clock("12:00")
    _ = simulate(
      () => tasks.all(() => wait(3s), () => enter(elder, invitation("bamako", "14:00", "16:00")))
    )

    wait(1m)
    expect reread(elder, held).text_at("status") == "confirmed"
    expect elder.get("/engagements?status=confirmed").int_at("engagements.size") == 1
  })
}

// Balla is missing from the naming in Kita, which ends at 12:00. Returns its id, and that of a
// wedding that it holds up.
fn hold_up_the_afternoon(elder: TestClient) -> (Text, Text) {
  patron = enter(elder, invitation("kita", "10:00", "12:00", patron: "keita")).text_at("id")
  set_clock("06:00")
  record_performer(elder, "mamadou")
  _ = record_absent(elder, "balla")
  held = enter(elder, invitation("bamako", "14:00", "16:00", lineages: ["traore"]))
  expect is_behind(held, patron)
  (patron, held.text_at("id"))
}

test "when a patron's ceremony ends with no cover, what it held up is booked with no request" {
  with_server(() => {
    elder = record_family(["balla"])
    (patron, held) = hold_up_the_afternoon(elder)
    expect only_proposal(elder, patron, "effects.0.joining") == `["mamadou"]`
    expect only_proposal(elder, patron, "decide_by") == `"2027-03-02T07:00:00.000Z"`

    set_clock("07:01")
    refused = proposals_for(elder, patron)
    expect is_refused(refused, 409, "too_late")
    wait(4h + 58m)
    expect is_behind(reread(elder, held), patron)

    wait(2m)
    expect reread(elder, held).text_at("lead") == "mamadou"
    expect reread(elder, patron).json_at("missing") == `["balla"]`
  })
}

test "a hold that began with a change to a place is tried again too, even after a stop" {
  with_server(() => {
    elder = record_family(["balla"])
    patron = enter(elder, invitation("kita", "10:00", "12:00", patron: "keita")).text_at("id")
    expect elder.put("/absences/a", absence("balla", ends: "07:00").finish()).status() == 200
    held = enter(elder, invitation("bamako", "14:00", "16:00", lineages: ["traore"])).text_at("id")
    expect elder.put("/places/kita", `{"name":"Kita","minutes_from_home":181}`).status() == 200
    record_performer(elder, "mamadou")
    expect is_behind(reread(elder, held), patron)

    kill()
    set_clock("13:00")
    start([])
    wait(1m)
    expect reread(elder, held).text_at("lead") == "mamadou"
  })
}

test "a try at the end of an uncovered ceremony that books nothing leaves proposals in date" {
  with_server(() => {
    elder = record_family(["balla"])
    _ = enter(elder, invitation("kita", "10:00", "12:00", patron: "keita"))
    _ = record_absent(elder, "balla")
    record_performer(elder, "mamadou")
    evening = enter(elder, invitation("bamako", "20:00", "22:00", lineages: ["traore"], singers: 1))
      .text_at("id")
    decision = only_proposal(elder, evening, "decision")
    set_clock("12:00")
    wait(1m)
    expect elder.post("/decisions", decision).status() == 200
  })
}

test "whatever fails as an uncovered ceremony ends, and whoever asks then, the next gets its turn" {
  set_time_limit(5m)
  with_server(() => {
    elder = record_family(["balla"])
    (_, held) = hold_up_the_afternoon(elder)
    set_clock("12:00")
    _ = simulate(() => {
      tasks.all(
        () => wait(3s),
        () => enter(elder, invitation("bamako", "14:00", "16:00", lineages: ["traore"])),
      )
    })

    wait(1m)
    expect reread(elder, held).text_at("status") == "confirmed"
    expect elder.get("/engagements?status=confirmed").int_at("engagements.size") == 1
  })
}

test "when a patron's moved ceremony ends unserved, what it held up is booked with no request" {
  // It's either waiting for a singer, or confirmed with Balla missing.
  (singers, first_hour) = (each(0, 1), each(8, 18))
  with_server(() => {
    elder = record_family(["balla"])
    body = invitation(
      "kita",
      "{first_hour}:00",
      "{first_hour + 2}:00",
      patron: "keita",
      singers: singers,
    )
    patron = enter(elder, body).text_at("id")
    _ = record_absent(elder, "balla")
    record_performer(elder, "mamadou")
    set_clock("06:00")
    expect move(elder, patron, "10:00", "12:00").status() == 200
    held = enter(elder, invitation("bamako", "14:00", "16:00", lineages: ["traore"])).text_at("id")

    wait(5h + 59m)
    expect reread(elder, held).text_at("obstacle.engagement") == patron
    wait(2m)
    expect reread(elder, held).text_at("lead") == "mamadou"
  })
}

test "an invitation behind a waiting patron and a confirmed one is booked when both have ended" {
  restarts = each(false, true)
  with_server(() => {
    elder = record_family(["balla"])
    record_patron(elder, "cousin", rank: 2)
    second = enter(elder, invitation("kita", "10:00", "13:00", patron: "cousin")).text_at("id")
    record_performer(elder, "mamadou")
    expect record_absent(elder, "balla").json_at("affects") == json.encode([second])
    first =
      enter(elder, invitation("kita", "10:00", "12:00", patron: "keita", singers: 1)).text_at("id")
    held = enter(elder, invitation("bamako", "14:00", "16:00")).text_at("id")
    expect is_behind(reread(elder, held), first)

    set_clock("12:00")
    wait(1m)
    expect is_behind(reread(elder, held), second)
    if restarts {
      set_clock("12:30")
      kill()
      start([])
    }

    set_clock("13:00")
    wait(1m)
    expect reread(elder, held).text_at("lead") == "mamadou"
  })
}

test "as the hours pass, and the server stops and starts, nothing waits without an obstacle" (
  seed: u64,
) {
  with_server(() => {
    elder = record_family(["mamadou"])
    places = ["bamako", "kangaba", "kita"]
    var rng = random.new(seed), waiting = List<Reply>()
    set_clock("00:01")
    for hour in 0..12 {
      starts = hour + 1 + rng.below(6)
      (place, singers) = (places[rng.below(3)], rng.below(2))
      patron: Text? = if rng.below(2) == 0 { "keita" } else { none }
      body = invitation(place, "{starts}:00", "{starts + 2}:00", patron: patron, singers: singers)
      waiting.push(enter(elder, body))

      is_stopped = rng.below(4) == 0
      if is_stopped { kill() }
      set_clock("{hour + 1}:00")
      if is_stopped { start([]) }
      wait(1m)

      waiting = waiting
        .map(it => reread(elder, it.text_at("id")))
        .filter(it => it.text_at("status") == "waiting")
      for shown in waiting { expect shown.contains("obstacle") }
    }
  })
}

// A release that noted no retry for a waiting invitation saved these. Each day has a patron's
// naming in Kita that ends at 12:00, and a wedding at 14:00 that it holds up. On the 2nd the naming
// waits for a singer, and on the 3rd it's confirmed with Balla missing.
const old_data = embed "old_data/"

test "the tries that were still to come in an older release's data are made" {
  started_at = each("11:00", "13:00")
  paths = old_data.map(((name, _)) => "data/{name}")
  files = List.filled_by(paths.size, i => (paths[i][..], old_data[i].1[..]))
  scenarios.run(main.main, autostart: false, files: files, () => {
    set_clock(started_at)

    // No password that was saved outside a scene works in one, so a successor signs in.
    start(["ELDER_NAME=heir", "ELDER_PASSWORD=heir password"])
    heir = logged_in("heir")
    weddings =
      [1, 3].map(i => heir.get("/engagements?from=2027-03-02").text_at("engagements.{i}.id"))
    for i, wedding in weddings {
      if Clock.now() < at("12:00", date: 2 + i) {
        expect reread(heir, wedding).text_at("obstacle.reason") == "behind_patron"
        move_clock(at("12:00", date: 2 + i) - Clock.now())
      }

      wait(1m)
      expect reread(heir, wedding).text_at("lead") == "mamadou"
    }
  })
}
