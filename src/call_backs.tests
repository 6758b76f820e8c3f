// Calling back people who have set out, when the elder changes, gives up or moves their engagement.
import random
import server/scenarios { kill, move_clock, start }
import ./booking
import ./diary
import ./engagements { Ceremony, Decision, EngagementId, Signature }
import ./helpers/family { record_family, record_performer }
import ./helpers/replies { is_short }
import ./helpers/requests { decide, enter, invitation, move, proposals_for, reread }
import ./helpers/scenes { set_clock, sunday, wednesday, with_server }
import ./helpers/setups {
  enter_grand_wedding, enter_patron_at_home, enter_two_in_kita, mamadou_alone, send_mamadou_to_kita,
}
import ./helpers/states { add_performer, invite, naming, new_family, reciting, today }
import ./records { LineageId, PerformerId }
import ./state { State }
import ./travel { Place, PlaceId, Visit }

with scenarios

test "people who are called back from a journey aren't booked until they can be home" {
  with_server(() => {
    elder = record_family()
    far = enter(elder, invitation("kita", "13:00", "20:00", date: 1)).text_at("id")
    move_clock(4h)
    expect decide(elder, give_up: [far]).status() == 200
    expect enter(elder, invitation("bamako", "16:00", "17:00", date: 1)).text_at("status")
      == "waiting"
    expect enter(elder, invitation("bamako", "17:00", "18:00", date: 1)).text_at("status")
      == "confirmed"
  })
}

test "no proposal sends someone who was called back, until they can be home" {
  with_server(() => {
    elder = record_family()
    far = enter(elder, invitation("kita", "13:00", "20:00", date: 1, singers: 1, musicians: 1))
    move_clock(4h)

    // Mamadou, Ami, Fodé and Sira can be home just after 16:00.
    expect decide(elder, give_up: [far.text_at("id")]).status() == 200
    too_soon = enter_grand_wedding(elder, "bamako", "16:00", "17:00", date: 1)
    in_time = enter_grand_wedding(elder, "bamako", "17:00", "18:00", date: 1)
    expect proposals_for(elder, too_soon).int_at("proposals.size") == 0
    expect proposals_for(elder, in_time).json_at("proposals.0.effects.0.joining")
      == `["mamadou","ami","kandia","fode","sira"]`

    // Nor do they get the places that are left over, once someone else can recite.
    record_performer(elder, "tata", `{"name":"Tata","knows":["keita"]}`)
    offered = proposals_for(elder, too_soon)
    expect offered.int_at("proposals.size") == 1
    expect offered.json_at("proposals.0.effects.0.joining") == `["tata","kandia"]`

    // The elder may know that he's nearby.
    expect decide(elder, [(too_soon, mamadou_alone)]).status() == 200
  })
}

test "someone who stayed away for a ceremony that's given up gets the time to come home" {
  with_server(() => {
    elder = record_family()
    evening = enter_two_in_kita(elder)
    move_clock(7h + 30m)

    // He can be home just after 19:30.
    expect decide(elder, give_up: [evening]).status() == 200
    expect enter_patron_at_home(elder, 19).text_at("status") == "waiting"
    expect enter_patron_at_home(elder, 20).text_at("status") == "confirmed"
  })
}

test "someone who is called back between two places finishes that road before coming home" {
  with_server(() => {
    elder = record_family()
    expect elder.put("/places/kayes", `{"name":"Kayes","minutes_from_home":180}`).status() == 200
    expect elder.put("/roads/kayes/kita", `{"minutes":240}`).status() == 200
    _ = enter(elder, invitation("kayes", "13:00", "14:00", date: 1, singers: 1, musicians: 1))
    evening = enter(elder, invitation("kita", "19:00", "22:00", date: 1, singers: 1, musicians: 1))
    move_clock(6h)

    // He left Kayes at 14:00, so he's in Kita at 18:00 and home at 21:00.
    expect decide(elder, give_up: [evening.text_at("id")]).status() == 200
    expect enter_patron_at_home(elder, 20).text_at("status") == "waiting"
    expect enter_patron_at_home(elder, 21).text_at("status") == "confirmed"
  })
}

test "calling someone back from both stops of a trip frees them as soon, in either order" {
  (is_reversed, is_replaced) =
    (each(false, true), each((false, false), (false, true), (true, false), (true, true)))
  with_server(() => {
    elder = record_family(["mamadou"])
    kita = enter(elder, invitation("kita", "10:00", "12:00")).text_at("id")
    kayes = enter(elder, invitation("kayes", "19:00", "21:00")).text_at("id")
    near = [("10:00", "11:00"), ("12:00", "14:00")].map(((starts, ends)) => {
      enter(elder, invitation("bamako", starts, ends, lineages: ["traore"])).text_at("id")
    })

    record_performer(elder, "balla")
    set_clock("07:01")
    var stops = [(kita, is_replaced.0), (kayes, is_replaced.1)]
    if is_reversed { stops.reverse() }
    var parties = List<(Text, Text)>(), given_up = List<Text>()
    for (id, has_balla) in stops {
      if has_balla {
        parties.push((id, `{"reciters":{"keita":"balla"}}`))
      } else {
        given_up.push(id)
      }
    }

    expect decide(elder, parties, given_up).status() == 200
    expect reread(elder, near[0]).text_at("status") == "waiting"
    expect reread(elder, near[1]).text_at("lead") == "mamadou"
  })
}

test "people who had set out for a postponed ceremony aren't booked until they can be home" {
  // He leaves for Kita at 07:00.
  (now, starts, is_booked) =
    each(("07:00", "07:30", true), ("08:00", "10:59", false), ("08:00", "11:01", true))

  with_server(() => {
    elder = record_family(["mamadou"])
    far = enter(elder, invitation("kita", "10:00", "12:00")).text_at("id")
    near = enter(elder, invitation("bamako", starts, "13:00")).text_at("id")
    set_clock(now)
    expect move(elder, far, date: sunday).text_at("lead") == "mamadou"
    expect reread(elder, near).text_at("status") == if is_booked { "confirmed" } else { "waiting" }
    expect is_booked or proposals_for(elder, near).json_at("proposals") == "[]"
  })
}

test "someone who is between two places when the second is postponed first gets there" {
  // He reaches Kangaba at 15:20, and can be home at 17:20.
  (starts, is_booked) = each(("17:19", false), ("17:20", true))
  with_server(() => {
    elder = send_mamadou_to_kita()
    next = enter(elder, invitation("kangaba", "15:30", "17:30")).text_at("id")
    set_clock("13:00")
    expect move(elder, next, date: sunday).text_at("lead") == "mamadou"
    expect enter(elder, invitation("bamako", starts, "19:20")).text_at("status")
      == if is_booked { "confirmed" } else { "waiting" }
  })
}

test "someone who carried on between two places after a move still first gets there" {
  // He reaches Kangaba at 15:20, and can be home at 17:20.
  (restarts, is_given_up) = (each(false, true), each(false, true))
  with_server(() => {
    elder = send_mamadou_to_kita()
    next = enter(elder, invitation("kangaba", "15:20", "17:20")).text_at("id")
    ids = [("17:10", "17:15"), ("17:20", "19:00")].map(
      ((starts, ends)) => enter(elder, invitation("bamako", starts, ends)).text_at("id")
    )

    set_clock("15:05")
    expect move(elder, next, "17:00", "19:00").text_at("lead") == "mamadou"
    expect ids.map(id => reread(elder, id).text_at("status")) == ["waiting", "waiting"]
    if restarts {
      kill()
      start([])
    }

    set_clock("15:06")
    reply = if is_given_up {
      decide(elder, give_up: [next])
    } else {
      move(elder, next, date: wednesday)
    }

    expect reply.status() == 200
    expect ids.map(id => reread(elder, id).text_at("status")) == ["waiting", "confirmed"]
  })
}

test "a party that is put off a little carries on, and can stay for the next ceremony there" {
  with_server(() => {
    elder = record_family(["mamadou"])
    id = enter(elder, invitation("kita", "10:00", "12:00")).text_at("id")
    set_clock("09:00")
    expect move(elder, id, "11:00", "13:00").text_at("lead") == "mamadou"
    expect enter(elder, invitation("kita", "13:00", "15:00")).text_at("lead") == "mamadou"
  })
}

test "a second call-back from a nearer place doesn't bring someone home sooner" {
  with_server(() => {
    elder = record_family(["mamadou"])
    far = enter(elder, invitation("kayes", "18:00", "20:00")).text_at("id")
    set_clock("08:01")
    expect decide(elder, give_up: [far]).status() == 200
    near = enter(elder, invitation("kangaba", "11:00", "12:00")).text_at("id")
    expect decide(elder, [(near, mamadou_alone)]).status() == 200
    set_clock("08:02")
    expect decide(elder, give_up: [near]).status() == 200

    expect is_short(enter(elder, invitation("bamako", "17:00", "17:30")))
    expect enter(elder, invitation("bamako", "18:30", "20:00")).text_at("lead") == "mamadou"
  })
}

// The rest of these call people back from trips with several stops, over generated roads. Every
// time is a number of ticks, so a return often falls just at a departure.
const minutes_per_tick = 10
const tick: Duration = 1m * minutes_per_tick

// The first stop ends at this tick.
const first_ends = 100

fn time(ticks: Int) -> Moment { today + tick * ticks }

// Mamadou is confirmed for "first" and then "second". Balla could take over, but nobody else knows
// the Traoré lineage.
type Trip {
  state: State,
  home_to_first: Int,
  home_to_second: Int,
  road: Int,
  second_starts: Int,
  now: Int = 0,
}

fn Trip.new(edit rng: random.Rng) -> Trip {
  road = 1 + rng.below(30)
  var trip = Trip {
    state: new_family(),
    home_to_first: rng.below(18),
    home_to_second: 1 + rng.below(18),
    road,
    second_starts: first_ends + road + rng.below(6),
  }

  stops: List<(PlaceId, Int, Int, Int)> = [
    ("first", trip.home_to_first, first_ends - 12, first_ends),
    ("second", trip.home_to_second, trip.second_starts, trip.second_starts + 30),
  ]

  for (id, ticks, _, _) in stops {
    place = Place { name: "A place", minutes_from_home: minutes_per_tick * ticks }
    trip.state.atlas.places.put(id, place)
  }

  trip.set_road(road)
  add_performer(edit trip.state, "mamadou", ["keita", "traore"])
  for (id, _, starts, ends) in stops {
    visit = Visit { place: id, starts: time(starts), ends: time(ends) }
    invite(edit trip.state, id, Ceremony { ..naming("keita"), visit })
    expect trip.state.engagement(id).status is :confirmed(_)
  }

  add_performer(edit trip.state, "balla", ["keita"])
  trip
}

fn Trip.set_road(edit self, ticks: Int) {
  @road = ticks
  diary.record_road(edit @state, "first", "second", minutes_per_tick * ticks, time(@now))
}

fn Trip.departure(self) -> Int { @second_starts - @home_to_second }

fn Trip.has_time_to_go_home(self) -> Bool { first_ends + @home_to_first <= @departure() }

fn Trip.move_second(edit self, starts: Int) {
  @second_starts = starts
  diary.move(edit @state, "second", time(starts), time(starts + 30), time(@now))
}

fn Trip.decide(edit self, decision: Decision) {
  diary.decide(edit @state, decision, Signature { by: "elder", at: time(@now) })
}

fn Trip.books_him_at_home(self, starts: Moment) -> Bool {
  var state = copy @state
  invite(
    edit state,
    "home",
    Ceremony { ..naming("traore"), visit: Visit { place: "home", starts, ends: starts + 1h } },
    time(@now),
  )
  state.engagement("home").status is :confirmed(_)
}

// He sets out for the second stop, which may be moved several times, and is then called back.
fn play_trip(edit rng: random.Rng) {
  var trip = Trip(edit rng)
  var took_the_road = not trip.has_time_to_go_home()
  trip.now = if took_the_road {
    first_ends + 1 + rng.below(trip.road)
  } else {
    trip.departure() + 1
  }

  for _ in 0..rng.below(5) {
    if trip.now >= trip.second_starts { break }
    earliest = max(first_ends + trip.road, trip.now + 1)
    trip.move_second(earliest + rng.below(trip.home_to_second + 2))
    if not trip.has_time_to_go_home() { took_the_road = true }
    if trip.has_time_to_go_home() and trip.now <= trip.departure() { break }  // He turns back.

    if rng.below(2) == 0 { trip.decide(sending("mamadou")) }
    if rng.below(4) == 0 {
      trip.set_road(1 + rng.below(trip.second_starts - first_ends))
    }

    trip.now += rng.below(3)
  }

  turns_back = if took_the_road { max(trip.now, first_ends + trip.road) } else { trip.now }

  // However quick the road is, he also gets the time for the way home from the first stop.
  home = time(max(turns_back + trip.home_to_second, first_ends + trip.home_to_first))
  match rng.below(3) {
    0 if trip.now < trip.second_starts => trip.move_second(1_000)
    1 => trip.decide(sending("balla"))
    else => trip.decide(Decision { parties: Map(), give_up: ["second"] })
  }

  expect not trip.books_him_at_home(home - 1s)
  expect trip.books_him_at_home(home)
}

fn sending(reciter: Str) -> Decision {
  Decision { parties: Map.of_pairs([("second", reciting("keita", reciter))]), give_up: [] }
}

test "however a ceremony was moved, whoever is called back from it is booked just when they can be home" (
  seed: u64,
) {
  var rng = random.new(seed)
  for _ in 0..20 { play_trip(edit rng) }
}

// Mamadou and Ami go from stop to stop with little time to spare, and two invitations wait for him
// at home. Balla could recite at any stop, or at all of them.
fn four_stops(edit rng: random.Rng) -> State {
  var state = new_family(), starts = 40
  add_performer(edit state, "mamadou", ["keita", "traore"])
  add_performer(edit state, "ami", sings: true)
  for stop in 0..4 {
    id: PlaceId = "stop-{stop}"
    place = Place { name: "A place", minutes_from_home: minutes_per_tick * rng.below(30) }
    state.atlas.places.put(id, place)
    for earlier in 0..stop {
      diary.record_road(edit state, "stop-{earlier}", id, minutes_per_tick * rng.below(4), today)
    }

    visit = Visit { place: id, starts: time(starts), ends: time(starts + 2) }
    diary.enter(edit state, id, Ceremony { ..naming("keita", singers: rng.below(2)), visit }, today)
    starts += 5 + rng.below(4)
  }

  for id in ["wedding-1", "wedding-2"] {
    starts = 40 + rng.below(40)
    visit = Visit { place: "home", starts: time(starts), ends: time(starts + 2) }
    invite(edit state, id, Ceremony { ..naming("traore"), visit })
  }

  add_performer(edit state, "balla", ["keita"])
  state
}

// Each of these engagements goes to that reciter alone, or else is given up.
fn after_deciding(before: State, choices: [(EngagementId, PerformerId?)], now: Moment) -> State {
  var state = copy before, decision = Decision { parties: Map(), give_up: [] }
  for (id, reciter) in choices {
    if reciter is some(person) {
      decision.parties[id] = reciting("keita", person)
    } else {
      decision.give_up.push(id)
    }
  }

  diary.decide(edit state, decision, Signature { by: "elder", at: now })
  booking.book_waiting(edit state, now)
  state
}

fn expect_same_in_any_order(state: State, now: Moment, edit rng: random.Rng) {
  reciters: List<PerformerId?> = [none, none, some("balla"), some("mamadou")]
  var choices = state.confirmed_after(now)
    .filter(((id, _)) => id.starts_with("stop") and rng.below(4) > 0)
    .map(((id, _)) => (id, reciters[rng.below(4)]))

  // Each call-back counts just as it would if the decision named nothing else.
  var home_at = Map<PerformerId, Moment>()
  for choice in choices {
    for person, home in after_deciding(state, [choice], now).back_home.all().to_map() {
      home_at[person] = max(home, home_at.get(person) else home)
    }
  }

  diary_after = after_deciding(state, choices, now).engagements.all().to_map()
  for _ in 0..3 {
    rng.shuffle(edit choices)
    after = after_deciding(state, choices, now)
    expect after.back_home.all().to_map() == home_at
    expect after.engagements.all().to_map() == diary_after
  }
}

test "a decision has the same result in whatever order it lists its engagements" (seed: u64) {
  var rng = random.new(seed)
  for _ in 0..5 {
    state = four_stops(edit rng)
    for ticks in 10..60 by 5 { expect_same_in_any_order(state, time(ticks), edit rng) }
  }
}
