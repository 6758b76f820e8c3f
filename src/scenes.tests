// Helpers for the tests that run the real server on a simulated network, disk and clock. A scene
// begins on 2027-03-01, just after 09:00.
import json
import time
import server/scenarios { Reply, TestClient, anonymous, as_user, move_clock }
import ./main

pub fn with_server(scene: fn()) {
  scenarios.run(main.main, settings: ["ELDER_NAME=elder", "ELDER_PASSWORD=elder password"], scene)
}

pub fn logged_in(name: Str) -> TestClient {
  as_user(name)
    .with_login(anonymous().post("/login", "name={name}&password={name}+password", :form))
}

pub fn new_relative(elder: TestClient, name: Str) -> TestClient {
  account = json.object().put("name", name).put("password", "{name} password").finish()
  expect elder.post("/relatives", account).status() == 201
  logged_in(name)
}

// Begins the JSON for a wedding on that date in March 2027, between two hours of the day.
pub fn invitation(place: Str, date: Int, from: Int, to: Int) -> json.Writer {
  json.object()
    .put("occasion", "wedding")
    .put("host", "A host")
    .put("place", place)
    .put("starts", "2027-03-{date.zero_pad(2)}T{from.zero_pad(2)}:00:00Z")
    .put("ends", "2027-03-{date.zero_pad(2)}T{to.zero_pad(2)}:00:00Z")
}

pub fn enter(client: TestClient, take body: json.Writer) -> Reply {
  client.post("/engagements", body.finish())
}

pub fn move(client: TestClient, id: Str, starts: Moment, ends: Moment) -> Reply {
  times = json.object().put("starts", starts).put("ends", ends)
  client.post("/engagements/{id}/move", times.finish())
}

pub fn move_anyway(client: TestClient, id: Str, starts: Moment, ends: Moment) -> Reply {
  times = json.object().put("starts", starts).put("ends", ends).put("anyway", true)
  client.post("/engagements/{id}/move", times.finish())
}

pub fn give_up(client: TestClient, id: Str) -> Reply {
  client.post("/decisions", json.object().put("give_up", [id]).finish())
}

// A time such as "15:30" on the scene's second day.
pub fn at(time_of_day: Str) -> Moment {
  time.parse("2027-03-02T{time_of_day}:00Z") else panic("it isn't a time of day")
}

// The clock moves by whole milliseconds, so this stops just short of the time.
pub fn set_clock(time_of_day: Str) { move_clock(at(time_of_day) - Clock.now()) }

// Begins the JSON for a wedding on the second day, with no musician.
pub fn recital(place: Str, starts: Str, singers: Int = 0, hours: Int = 2) -> json.Writer {
  recital_between(place, at(starts), at(starts) + 1h * hours, singers)
}

pub fn recital_between(place: Str, starts: Moment, ends: Moment, singers: Int = 0) -> json.Writer {
  json.object()
    .put("occasion", "wedding")
    .put("host", "A host")
    .put("place", place)
    .put("starts", starts)
    .put("ends", ends)
    .put("lineages", ["keita"])
    .put("singers", singers)
    .put("musicians", 0)
}

// Begins the JSON for an absence on the second day.
pub fn absence(performer: Str, starts: Str = "00:00", ends: Str = "23:59") -> json.Writer {
  json.object().put("performer", performer).put("starts", at(starts)).put("ends", at(ends))
}

// Every one of the proposals says that it goes ahead of just these invitations.
pub fn expect_ahead_of(offered: Reply, ids: [Text]) {
  for i in 0..offered.int_at("proposals.size") {
    expect offered.json_at("proposals.{i}.ahead_of") == json.encode(ids)
  }
}
