// Tests of the server as a whole.
import server/scenarios { anonymous, kill, start }
import ./scenes { logged_in, with_server }

test "a lineage outlasts a crash, and strangers can't see or change it" with scenarios {
  with_server(() => {
    elder = logged_in("elder")
    expect elder.put("/lineages/keita", `{"family":"Keïta","branch":"Kangaba"}`).status() == 200
    kill()
    start([])
    expect elder.get("/lineages").text_at("keita.branch") == "Kangaba"
    expect anonymous().get("/lineages").status() == 401
    expect anonymous().put("/lineages/keita", `{"family":"Keïta"}`).status() == 401
  })
}
