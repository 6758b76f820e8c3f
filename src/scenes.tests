// Helpers for the tests that run the real server on a simulated network, disk and clock. A scene
// begins on 2027-03-01, just after 09:00.
import json
import time
import server/scenarios { Reply, TestClient, anonymous, as_user, move_clock }
import ./main

pub fn with_server(scene: fn()) {
  scenarios.run(main.main, settings: ["ELDER_NAME=elder", "ELDER_PASSWORD=elder password"], scene)
}

pub fn logged_in(name: Str) -> TestClient {
  as_user(name)
    .with_login(anonymous().post("/login", "name={name}&password={name}+password", :form))
}

pub fn new_relative(elder: TestClient, name: Str) -> TestClient {
  account = json.object().put("name", name).put("password", "{name} password").finish()
  expect elder.post("/relatives", account).status() == 201
  logged_in(name)
}

pub fn move(client: TestClient, id: Str, starts: Moment, ends: Moment) -> Reply {
  times = json.object().put("starts", starts).put("ends", ends)
  client.post("/engagements/{id}/move", times.finish())
}

pub fn move_anyway(client: TestClient, id: Str, starts: Moment, ends: Moment) -> Reply {
  times = json.object().put("starts", starts).put("ends", ends).put("anyway", true)
  client.post("/engagements/{id}/move", times.finish())
}

pub fn give_up(client: TestClient, id: Str) -> Reply {
  client.post("/decisions", json.object().put("give_up", [id]).finish())
}

// The clock moves by whole milliseconds, so this stops just short of the time.
pub fn set_clock(time_of_day: Str) { move_clock(at(time_of_day) - Clock.now()) }

// Begins the JSON for an absence on the second day.
pub fn absence(performer: Str, starts: Str = "00:00", ends: Str = "23:59") -> json.Writer {
  json.object().put("performer", performer).put("starts", at(starts)).put("ends", at(ends))
}

// Every one of the proposals says that it goes ahead of just these invitations.
pub fn expect_ahead_of(offered: Reply, ids: [Text]) {
  for i in 0..offered.int_at("proposals.size") {
    expect offered.json_at("proposals.{i}.ahead_of") == json.encode(ids)
  }
}

// A time such as "15:30", on that date in March 2027.
pub fn at(time_of_day: Str, date: Int = 2) -> Moment {
  time.parse("2027-03-{date.zero_pad(2)}T{time_of_day.pad_start(5, '0')}:00Z")
    else panic("it isn't a time of day")
}

// The JSON for a patron's naming, or else for a wedding. A wedding requires the Keïta lineage
// unless it's given others.
pub fn invitation(
  place: Str = "bamako",
  starts: Str = "10:00",
  ends: Str = "14:00",
  date: Int = 2,
  patron: Text? = none,
  lineages: List<Text>? = none,
  singers: Int = 0,
  musicians: Int = 0,
) -> Text {
  var body = json.object()
    .put("occasion", if patron is none { "wedding" } else { "naming" })
    .put("host", "A host")
    .put("place", place)
    .put("starts", at(starts, date))
    .put("ends", at(ends, date))
    .put("singers", singers)
    .put("musicians", musicians)
  if patron is some(id) { body = body.put("patron", id) }
  if patron is none or lineages is not none { body = body.put("lineages", lineages else ["keita"]) }
  body.finish()
}

pub fn enter(client: TestClient, body: Str) -> Reply { client.post("/engagements", body) }
