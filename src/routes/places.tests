import server/scenarios
import ../scenes { new_relative, record_family, with_server }

test "a relative records a place, and a road that's the same both ways" with scenarios {
  with_server(() => {
    awa = new_relative(record_family(), "awa")
    expect awa.put("/roads/kita/kayes", `{"minutes":420}`).text_at("error") == "unknown_place"
    expect awa.put("/places/kayes", `{"name":"Kayes","minutes_from_home":600}`).status() == 200
    expect awa.get("/places").int_at("kayes.minutes_from_home") == 600

    expect awa.put("/roads/kita/kayes", `{"minutes":420}`).status() == 200
    expect awa.put("/roads/kayes/kita", `{"minutes":400}`).status() == 200
    expect awa.get("/roads").body == `[{"from":"kayes","to":"kita","minutes":400}]`
    expect awa.put("/roads/kita/kita", `{"minutes":5}`).text_at("error") == "same_place"
    expect awa.put("/roads/kita/kayes", `{"minutes":-1}`).status() == 400
  })
}
