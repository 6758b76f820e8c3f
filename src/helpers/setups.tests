// Diaries that scenes in several files begin from.
import server/scenarios { Reply, TestClient }
import ./family { record_family }
import ./requests { enter, invitation }

// Returns the elder's client. Mamadou is the only performer, and is in Kita from 10:00 to 12:00.
pub fn send_mamadou_to_kita() -> TestClient {
  elder = record_family(["mamadou"])
  expect enter(elder, invitation("kita", "10:00", "12:00")).text_at("lead") == "mamadou"
  elder
}

// It asks for more singers than the family has, so only the elder can confirm it.
pub fn enter_grand_wedding(
  elder: TestClient,
  place: Str,
  starts: Str,
  ends: Str,
  date: Int = 6,
) -> Text {
  body = invitation(place, starts, ends, date, patron: "keita", singers: 20, musicians: 1)
  enter(elder, body).text_at("id")
}

pub const mamadou_alone = `{"reciters":{"keita":"mamadou"}}`

// Mamadou recites in Kita until 15:00, and again at 20:00. Home is three hours away, so he stays
// there in between. Returns the evening's id.
pub fn enter_two_in_kita(elder: TestClient) -> Text {
  entered = [("13:00", "15:00"), ("20:00", "22:00")].map(((starts, ends)) => {
    enter(elder, invitation("kita", starts, ends, date: 1, singers: 1, musicians: 1))
  })

  expect entered.all(reply => reply.text_at("lead") == "mamadou")
  entered[1].text_at("id")
}

pub fn enter_patron_at_home(elder: TestClient, hour: Int) -> Reply {
  enter(
    elder,
    invitation(
      "bamako",
      "{hour}:00",
      "{hour + 1}:00",
      date: 1,
      patron: "keita",
      singers: 1,
      musicians: 1,
    ),
  )
}

// Books Mamadou and Fodé for a stranger, and then enters a patron's wedding at the same time.
pub fn enter_clash(client: TestClient) -> (Text, Text) {
  stranger = enter(client, invitation(date: 6, singers: 1, musicians: 1))
  patron = enter(client, invitation("kita", date: 6, patron: "keita", singers: 1, musicians: 1))
  (stranger.text_at("id"), patron.text_at("id"))
}
