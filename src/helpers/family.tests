// Records the family that a scene begins with, and changes to its records.
import json
import server/scenarios { TestClient }
import ./scenes { logged_in }

// A name means the same person in every scene, unless that scene records them anew.
const performers: Map<Text, Text> = Map.of_pairs([
  ("mamadou", `{"name":"Mamadou","knows":["keita","traore"]}`),
  ("balla", `{"name":"Balla","knows":["keita"]}`),
  ("kandia", `{"name":"Kandia","sings":true,"knows":["traore"]}`),
  ("ami", `{"name":"Ami","sings":true}`),
  ("fode", `{"name":"Fodé","plays":true}`),
  ("sira", `{"name":"Sira","learning":["keita","traore"]}`),
])

// Records these performers, and returns the elder's client. The Keïta are the only patrons, and
// both roads are quicker than going by way of home.
pub fn record_family(people: [Str] = ["mamadou", "kandia", "ami", "fode", "sira"]) -> TestClient {
  elder = logged_in("elder")
  records = [
    ("/lineages/keita", `{"family":"Keïta"}`),
    ("/lineages/traore", `{"family":"Traoré"}`),
    ("/places/bamako", `{"name":"Bamako","minutes_from_home":0}`),
    ("/places/kangaba", `{"name":"Kangaba","minutes_from_home":120}`),
    ("/places/kita", `{"name":"Kita","minutes_from_home":180}`),
    ("/places/kayes", `{"name":"Kayes","minutes_from_home":600}`),
    ("/roads/kita/kangaba", `{"minutes":200}`),
    ("/roads/kita/kayes", `{"minutes":420}`),
  ]

  for (path, body) in records { expect elder.put(path, body).status() == 200 }
  record_patron(elder, "keita", rank: 1)
  for person in people { record_performer(elder, person) }
  elder
}

// Someone who isn't listed above needs their `details`, as JSON.
pub fn record_performer(elder: TestClient, id: Str, details: Str? = none) {
  expect elder.put("/performers/{id}", details else performers[id]).status() == 200
}

pub fn record_patron(elder: TestClient, id: Str, rank: Int, lineages: [Text] = ["keita"]) {
  patron = json.object().put("name", "A patron").put("rank", rank).put("lineages", lineages)
  expect elder.put("/patrons/{id}", patron.finish()).status() == 200
}
