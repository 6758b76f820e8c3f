// Runs the real server on a simulated network, disk and clock, and signs people in. A scene begins
// on 2027-03-01, just after 09:00. Times are on the next day unless they're given a date.
import json
import time
import server/scenarios { Reply, TestClient, anonymous, as_user, move_clock }
import ../main

pub fn with_server(scene: fn()) {
  scenarios.run(main.main, settings: ["ELDER_NAME=elder", "ELDER_PASSWORD=elder password"], scene)
}

fn log_in(name: Str) -> Reply {
  anonymous().post("/login", "name={name}&password={name}+password", :form)
}

pub fn logged_in(name: Str) -> TestClient { as_user(name).with_login(log_in(name)) }

pub fn account_id(name: Str) -> Text { log_in(name).text_at("id") }

pub fn new_relative(elder: TestClient, name: Str) -> TestClient {
  account = json.object().put("name", name).put("password", "{name} password").finish()
  expect elder.post("/relatives", account).status() == 201
  logged_in(name)
}

// A time such as "15:30", on that date in March 2027. Dates after the 31st run on into April.
pub fn at(time_of_day: Str, date: Int = 2) -> Moment {
  on_the_first = time.parse("2027-03-01T{time_of_day.pad_start(5, '0')}:00Z")
  (on_the_first else panic("it isn't a time of day")) + 24h * (date - 1)
}

// The clock moves by whole milliseconds, so this stops just short of the time.
pub fn set_clock(time_of_day: Str) { move_clock(at(time_of_day) - Clock.now()) }

// Dates in March 2027.
pub const saturday = 6
pub const sunday = 7
pub const monday = 8
pub const wednesday = 10
pub const thursday = 11
