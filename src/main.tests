// Tests of the server as a whole.
import tasks
import server/access_test { Customer }
import server/request_search
import server/scenarios { Reply, TestClient, anonymous, kill, start }
import ./helpers/family { record_family }
import ./helpers/requests { absence, enter, invitation, move, proposals_for }
import ./helpers/scenes { logged_in, new_relative, with_server }

test "a lineage outlasts a crash, and strangers can't see or change it" with scenarios {
  with_server(() => {
    elder = logged_in("elder")
    expect elder.put("/lineages/keita", `{"family":"Keïta","branch":"Kangaba"}`).status() == 200
    kill()
    start([])
    expect elder.get("/lineages").text_at("keita.branch") == "Kangaba"
    expect anonymous().get("/lineages").status() == 401
    expect anonymous().put("/lineages/keita", `{"family":"Keïta"}`).status() == 401
  })
}

fn enter_once(client: TestClient, i: Int) -> Reply {
  enter(
    client.with_header("idempotency-key", "key-{i}"),
    invitation("kita", date: 6, patron: "keita", singers: 1, musicians: 1),
  )
}

test "whatever fails, an acknowledged invitation is kept and a retry doesn't enter it twice"
    with scenarios {
  set_time_limit(5m)
  with_server(() => {
    elder = record_family()
    replies = simulate(() => tasks.map_index(2, i => enter_once(elder, i)))

    saved = elder.get("/engagements")
    for reply in replies {
      if reply.end is :status(201) { expect saved.contains(reply.text_at("id")) }
    }

    for i in 0..2 { expect enter_once(elder, i).status() == 201 }
    expect elder.get("/engagements").int_at("engagements.size") == 2
    expect elder.get("/engagements?status=confirmed").int_at("engagements.size") == 1
  })
}

// Takes one clash as far as the elder's decision, and leaves another waiting.
fn set_up_family(name: Str) -> Customer {
  elder = record_family()
  relative = new_relative(elder, name)
  _ = relative.put("/roads/bamako/kita", `{"minutes":170}`)
  _ = elder.put("/performers/tata", `{"name":"Tata","sings":false,"plays":false}`)
  date = 6 + elder.get("/relatives").int_at("size")
  _ = enter(relative, invitation(date: date, singers: 1, musicians: 1))
  patron = enter(
    relative,
    invitation("kita", date: date, patron: "keita", singers: 1, musicians: 1),
  ).text_at("id")
  offered = proposals_for(relative, patron)
  expect elder.post("/decisions", offered.json_at("proposals.0.decision")).status() == 200
  last = enter(
    relative,
    invitation(
      "bamako",
      "12:00",
      "16:00",
      date: date,
      lineages: ["traore"],
      singers: 1,
      musicians: 1,
    ),
  )
  expect move(elder, last.text_at("id"), "11:00", "15:00", date).status() == 200
  for id in ["fever", "journey"] { _ = relative.put("/absences/{id}", absence("ami").finish()) }
  _ = relative.delete("/absences/journey")

  Customer {
    people: [relative],
    staff: [elder],
    staff_only: [
      "PUT /lineages/:id",
      "PUT /performers/:id",
      "PUT /patrons/:id",
      "POST /engagements/:id/move",
      "/decisions",
      "/relatives/*",
    ],
  }
}

// The whole family shares the diary, so this is about strangers, and relatives who aren't the
// elder.
test "each route refuses those who may not use it" with scenarios {
  set_time_limit(5m)
  access_test.run(with_server, set_up_family, [:shared("/*")])
}

test "no sequence of requests breaks a rule or causes a panic" (seed: request_search.Seed)
    with scenarios {
  set_time_limit(5m)
  request_search.run(with_server, seed, set_up_family)
}
