// Who gets the learner's place in a proposal.
import server/scenarios { TestClient }
import ./cases { naming, proposals_for, record_absent, record_only, wedding }
import ./scenes { enter, invitation, recital, with_server }

with scenarios

const sira = `{"name":"Sira","sings":true,"learning":["keita"]}`
const ami = `{"name":"Ami","sings":true,"knows":["diabate"]}`

fn put_performer(elder: TestClient, id: Str, body: Str) {
  expect elder.put("/lineages/diabate", `{"family":"Diabaté"}`).status() == 200
  expect elder.put("/performers/{id}", body).status() == 200
}

fn first_party(elder: TestClient, asking: Str, id: Str) -> Text {
  proposals_for(elder, asking).json_at("proposals.0.decision.parties.{id}")
}

test "a proposal makes a learner the singer only if nobody else is free to sing" {
  has_ami = each(true, false)
  with_server(() => {
    elder = record_only(["mamadou"])
    booked = enter(elder, wedding()).text_at("id")
    put_performer(elder, "kandia", `{"name":"Kandia","knows":["traore"]}`)
    put_performer(elder, "sira", sira)
    if has_ami { put_performer(elder, "ami", ami) }

    id = enter(elder, naming(singers: 1)).text_at("id")
    expect first_party(elder, id, booked)
      == `{"reciters":{"traore":"kandia"},"singers":[],"musicians":[]}`
    expect first_party(elder, id, id)
      == if has_ami {
        `{"reciters":{"keita":"mamadou"},"singers":["ami"],"musicians":[],"learner":"sira"}`
      } else {
        `{"reciters":{"keita":"mamadou"},"singers":["sira"],"musicians":[]}`
      }
  })
}

test "cover gives the learner's place to whoever has had the fewest turns, though she could sing" {
  with_server(() => {
    elder = record_only(["mamadou"])
    put_performer(elder, "oumou", `{"name":"Oumou","sings":true}`)
    id = enter(elder, recital("bamako", "10:00", singers: 1, hours: 4)).text_at("id")
    put_performer(elder, "fanta", `{"name":"Fanta","learning":["keita"]}`)
    for date in 3..6 {
      body = invitation("bamako", date, 10, 14)
        .put("lineages", ["keita"])
        .put("singers", 0)
        .put("musicians", 0)
      expect enter(elder, body).text_at("party.learner") == "fanta"
    }

    put_performer(elder, "sira", sira)
    put_performer(elder, "ami", ami)
    _ = record_absent(elder, "oumou")
    expect first_party(elder, id, id)
      == `{"reciters":{"keita":"mamadou"},"singers":["ami"],"musicians":[],"learner":"sira"}`
  })
}
