// Helpers for the tests that run the real server on a simulated network, disk and clock. A scene
// begins on 2027-03-01, just after 09:00.
import json
import server/scenarios { Reply, TestClient, anonymous, as_user }
import ./main

pub fn with_server(scene: fn()) {
  scenarios.run(main.main, settings: ["ELDER_NAME=elder", "ELDER_PASSWORD=elder password"], scene)
}

pub fn logged_in(name: Str) -> TestClient {
  as_user(name)
    .with_login(anonymous().post("/login", "name={name}&password={name}+password", :form))
}

pub fn new_relative(elder: TestClient, name: Str) -> TestClient {
  account = json.object().put("name", name).put("password", "{name} password").finish()
  expect elder.post("/relatives", account).status() == 201
  logged_in(name)
}

// Records a small family, and returns the elder's client. Only Mamadou knows the Keïta lineage, and
// Sira is learning it. He and Kandia both know the Traoré lineage.
pub fn record_family() -> TestClient {
  elder = logged_in("elder")
  records = [
    ("/lineages/keita", `{"family":"Keïta","branch":"Kangaba"}`),
    ("/lineages/traore", `{"family":"Traoré"}`),
    ("/performers/mamadou", `{"name":"Mamadou","knows":["keita","traore"]}`),
    ("/performers/kandia", `{"name":"Kandia","sings":true,"knows":["traore"]}`),
    ("/performers/ami", `{"name":"Ami","sings":true}`),
    ("/performers/balla", `{"name":"Balla","plays":true}`),
    ("/performers/sira", `{"name":"Sira","learning":["keita"]}`),
    ("/patrons/keita", `{"name":"The Keïta of Kangaba","rank":1,"lineages":["keita"]}`),
    ("/places/bamako", `{"name":"Bamako","minutes_from_home":0}`),
    ("/places/kita", `{"name":"Kita","minutes_from_home":180}`),
  ]

  for (path, body) in records { expect elder.put(path, body).status() == 200 }
  elder
}

// Begins the JSON for a wedding on that date in March 2027, between two hours of the day.
pub fn invitation(place: Str, date: Int, from: Int, to: Int) -> json.Writer {
  json.object()
    .put("occasion", "wedding")
    .put("host", "A host")
    .put("place", place)
    .put("starts", "2027-03-{date.zero_pad(2)}T{from.zero_pad(2)}:00:00Z")
    .put("ends", "2027-03-{date.zero_pad(2)}T{to.zero_pad(2)}:00:00Z")
}

pub fn enter(client: TestClient, take body: json.Writer) -> Reply {
  client.post("/engagements", body.finish())
}

pub fn give_up(client: TestClient, id: Str) -> Reply {
  client.post("/decisions", json.object().put("give_up", [id]).finish())
}
