import server/scenarios
import ../helpers/family { record_family }
import ../helpers/replies { is_refused }
import ../helpers/scenes { new_relative, with_server }

with scenarios

test "the elder records performers and patrons, and a relative can only read them" {
  with_server(() => {
    awa = new_relative(record_family(), "awa")
    expect awa.get("/performers").json_at("mamadou.knows") == `["keita","traore"]`
    expect awa.get("/patrons").int_at("keita.rank") == 1
    expect awa.put("/performers/sira", `{"name":"Sira","knows":["keita"]}`).status() == 403
    expect awa.put("/patrons/x", `{"name":"X","rank":1,"lineages":["keita"]}`).status() == 403
  })
}

test "a record can't name a lineage that the elder hasn't recorded" {
  with_server(() => {
    elder = record_family()
    refused = elder.put("/performers/sira", `{"name":"Sira","learning":["sissoko"]}`)
    expect is_refused(refused, 400, "unknown_lineage")
    expect refused.json_at("about") == `["sissoko"]`
    expect elder.put("/performers/sira", `{"name":"Sira","knows":["sissoko"]}`).status() == 400
    expect elder.put("/patrons/x", `{"name":"X","rank":1,"lineages":["sissoko"]}`).status() == 400
    expect elder.put("/patrons/x", `{"name":"X","rank":1,"lineages":[]}`).status() == 400
  })
}
