import ./diaries { add_performer, invite, new_family, reciting, today }

// Mamadou alone knows the Keïta lineage, and is booked for a stranger's Traoré ceremony.
fn with_mamadou_booked() -> State {
  var state = new_family()
  add_performer(edit state, "mamadou", ["keita", "traore"])
  add_performer(edit state, "ami", sings: true)
  invite(edit state, "stranger", "traore", singers: 1)
  state
}

test "another reciter frees the only one who knows the patron's lineage" {
  var state = with_mamadou_booked()
  add_performer(edit state, "kandia", ["traore"])
  invite(edit state, "patron", "keita", "first")

  [way] = propose(state, "patron", today).ways else panic("there's one way")
  expect way.give_up.is_empty() and way.parties.size == 2
  expect way.parties["patron"] == reciting("keita", "mamadou")
  expect way.parties["stranger"] == reciting("traore", "kandia", ["ami"])
}

test "with one singer for two ceremonies, the elder chooses who goes without" {
  var state = with_mamadou_booked()
  add_performer(edit state, "kandia", ["keita"])
  invite(edit state, "patron", "keita", "first", singers: 1)

  ways = propose(state, "patron", today).ways
  expect ways[0].parties["patron"] == reciting("keita", "kandia", ["ami"])
  expect ways[0].parties["stranger"] == reciting("traore", "mamadou")
  expect ways[1].parties == Map.of_pairs([("patron", reciting("keita", "kandia"))])
}

test "the elder gets a choice of leads" {
  var state = with_mamadou_booked()
  add_performer(edit state, "balla", ["keita", "traore"])
  invite(edit state, "other", "traore")
  add_performer(edit state, "kandia", ["traore"])
  invite(edit state, "patron", "keita", "first")

  leads = propose(state, "patron", today).ways.map(way => way.parties["patron"].reciters["keita"])
  expect leads == ["balla", "mamadou"]
}

test "a party that has set out is left alone" {
  var state = with_mamadou_booked()
  add_performer(edit state, "kandia", ["traore"])
  invite(edit state, "patron", "keita", "first", hour: 11)

  expect propose(state, "patron", today + 10h).ways.size == 1
  expect propose(state, "patron", today + 10h + 1m) == Proposals {}
}
