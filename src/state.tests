// These break each rule in `State.rules` on purpose. The routes never do, so nothing else would
// notice if a rule were weakened.
import ./engagements { Signature, Status }
import ./helpers/states { add_performer, by_elder, invite, naming, new_family, reciting, today }

const relative_role = 0

// Starts from a family in which "booked" is confirmed, "asking" is waiting, and Sira is three hours
// from home.
fn is_allowed(role: Int, make_edit: fn(edit State)) -> Bool {
  var before = new_family()
  add_performer(edit before, "mamadou", ["keita"])
  add_performer(edit before, "kandia", ["traore"])
  invite(edit before, "booked", naming("keita"))
  invite(edit before, "asking", naming("keita"))
  before.back_home.put("sira", today + 3h)

  user = if role == elder_role { "elder" } else { "awa" }
  var after = copy before, tx = saved_state.fake_tx(user, today, role)
  make_edit(edit after)
  saved_state.run_rules(before, after, edit tx)
  tx.broken_rule is none
}

fn set_status(edit state: State, id: Str, status: Status) {
  expect state.engagements.update(id, it => { it.status = status })
}

test "only the elder changes the records" {
  role = each(relative_role, elder_role)
  is_elder = role == elder_role
  expect is_allowed(role, state => add_performer(edit state, "kandia", ["keita"])) == is_elder
  expect is_allowed(role, state => state.patrons.remove("second")) == is_elder
  expect is_allowed(role, state => state.lineages.remove("traore")) == is_elder
}

test "a relative can't touch a confirmed engagement" {
  signature = Signature { by: "awa", at: today }
  status = each(
    Status.waiting,
    :withdrawn(signature),
    :given_up(signature),
    :confirmed(reciting("keita", "kandia")),
  )
  expect not is_allowed(relative_role, state => set_status(edit state, "booked", status))
  expect is_allowed(relative_role, state => set_status(edit state, "asking", :withdrawn(signature)))
}

test "a confirmed engagement ends only with the elder's signature" {
  expect is_allowed(elder_role, state => set_status(edit state, "booked", :given_up(by_elder)))
  status = each(Status.waiting, :withdrawn(by_elder), :given_up(Signature { by: "awa", at: today }))
  expect not is_allowed(elder_role, state => set_status(edit state, "booked", status))
}

test "an invitation is never removed, and only its times change" {
  expect not is_allowed(elder_role, state => state.engagements.remove("asking"))
  expect not is_allowed(elder_role, state => {
    _ = state.engagements.update("booked", it => { it.ceremony.lineages = ["traore"] })
  })

  expect not is_allowed(elder_role, state => {
    _ = state.engagements.update("asking", it => { it.ceremony.visit.place = "kita" })
  })
}

fn postpone(edit state: State, id: Str) {
  expect state.engagements.update(id, it => { it.ceremony = naming("keita", hour: 20) })
}

test "only the elder moves a ceremony, and its party stays" {
  id = each("booked", "asking")
  expect is_allowed(elder_role, state => postpone(edit state, id))
  expect not is_allowed(relative_role, state => postpone(edit state, id))

  status = each(Status.given_up(by_elder), :confirmed(reciting("keita", "kandia")))
  expect not is_allowed(elder_role, state => {
    postpone(edit state, "booked")
    set_status(edit state, "booked", status)
  })
}

test "a new invitation requires all of its patron's lineages" {
  (patron, lineages, is_fair): (PatronId?, List<LineageId>, Bool) = each(
    (some("first"), ["keita", "traore"], true),
    (some("first"), ["keita"], false),
    (some("first"), ["traore"], false),
    (some("second"), ["keita", "traore"], true),
    (some("nobody"), ["keita"], false),
    (none, ["traore"], true),
  )

  ceremony = Ceremony { ..naming("keita", patron), lineages }
  expect is_fair == is_allowed(elder_role, state => {
    state.patrons.put("first", Patron { name: "First", rank: 1, lineages: ["keita", "traore"] })
    state.engagements.put("new", Engagement { ceremony, status: :waiting })
  })
}

test "nobody's journey home is cut short" {
  (home, is_fair): (Moment?, Bool) =
    each((some(today + 4h), true), (some(today + 3h - 1m), false), (none, false))
  expect is_fair == is_allowed(elder_role, state => {
    if home is some(time) {
      state.back_home.put("sira", time)
    } else {
      state.back_home.remove("sira")
    }
  })
}
