import ./helpers/states { by_elder, invite, naming, new_family }

test "the diary takes 500 ceremonies to come, and a withdrawal makes room" {
  var state = new_family()
  for i in 0..500 {
    state.engagements.put("e{i}", Engagement { ceremony: naming("keita"), status: :waiting })
  }

  expect invite(edit state, "extra", naming("keita")) fails e and e.code == "diary_full"
  withdraw(edit state, "e0", by_elder)
  invite(edit state, "extra", naming("keita"))
}
