// Helpers for the scenes about absences and cover. All times are on the scene's second day.
import json
import server/scenarios { Reply, TestClient }
import ./scenes { absence, at, logged_in }

const performers: Map<Text, Text> = Map.of_pairs([
  ("mamadou", `{"name":"Mamadou","knows":["keita","traore"]}`),
  ("balla", `{"name":"Balla","knows":["keita"]}`),
  ("kandia", `{"name":"Kandia","sings":true,"knows":["traore"]}`),
  ("ami", `{"name":"Ami","sings":true}`),
  ("sira", `{"name":"Sira","learning":["traore"]}`),
])

pub fn record(elder: TestClient, person: Str) {
  expect elder.put("/performers/{person}", performers[person]).status() == 200
}

// Records a family with just these performers, and returns the elder's client.
pub fn record_only(people: [Str]) -> TestClient {
  elder = logged_in("elder")
  records = [
    ("/lineages/keita", `{"family":"Keïta"}`),
    ("/lineages/traore", `{"family":"Traoré"}`),
    ("/patrons/keita", `{"name":"The Keïta","rank":1,"lineages":["keita"]}`),
    ("/places/bamako", `{"name":"Bamako","minutes_from_home":0}`),
    ("/places/kita", `{"name":"Kita","minutes_from_home":180}`),
  ]

  for (path, body) in records { expect elder.put(path, body).status() == 200 }
  for person in people { record(elder, person) }
  elder
}

// The absence lasts all day, and has the same id as the person.
pub fn record_absent(client: TestClient, person: Str) -> Reply {
  reply = client.put("/absences/{person}", absence(person).finish())
  expect reply.status() == 200
  reply
}

fn ceremony(occasion: Str, place: Str, starts: Str, ends: Str, singers: Int) -> json.Writer {
  json.object()
    .put("occasion", occasion)
    .put("host", "A host")
    .put("place", place)
    .put("starts", at(starts))
    .put("ends", at(ends))
    .put("singers", singers)
    .put("musicians", 0)
}

// It's for the Keïta, who are patrons of rank 1.
pub fn naming(
  place: Str = "bamako",
  starts: Str = "10:00",
  ends: Str = "14:00",
  singers: Int = 0,
) -> json.Writer {
  ceremony("naming", place, starts, ends, singers).put("patron", "keita")
}

// It requires the Traoré lineage, and its host isn't a patron.
pub fn wedding(
  place: Str = "bamako",
  starts: Str = "10:00",
  ends: Str = "14:00",
  singers: Int = 0,
) -> json.Writer {
  ceremony("wedding", place, starts, ends, singers).put("lineages", ["traore"])
}

// A decision by hand, with each engagement's party as JSON.
pub fn send(elder: TestClient, parties: [(Text, Text)]) -> Reply {
  members = parties.map(((id, party)) => "{json.quote(id)}:{party}").join(",")
  elder.post("/decisions", "\{\"parties\":\{{members}}}")
}

pub fn reread(client: TestClient, id: Str) -> Reply { client.get("/engagements/{id}") }

pub fn proposals_for(client: TestClient, id: Str) -> Reply {
  client.get("/engagements/{id}/proposals")
}
