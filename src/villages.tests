import io
import json
import system { FakeDisk }
import ./records { Roster, Seat }

with Fs, Disk, FileInfo, FileControl = FakeDisk.new()

test "a village that's told it has its team still has it after a power cut" {
  desk.create("drill")
  ask("drill", "teknaf", ["medic"], 0, 1m)
  seats: List<Seat> = [Seat { role: "medic", name: "ann", place: 1, has_accepted: true }]
  io.save("drill/calls/teknaf.json", json.encode(Roster { call: 1, called_at: Clock.now(), seats }))

  // The process that published it was killed before the rename reached the disk.
  io.rename_new("drill/calls/teknaf.json", "drill/teams/teknaf.json", durable: false)
  match each("need", "cancel", "hold") {
    "need" => expect ask("drill", "teknaf", ["boat"], 0, 1m) fails Refusal.has_team(_)
    "cancel" => expect cancel("drill", "teknaf") fails Refusal.has_team(_)
    else => expect set_hold("drill", "teknaf", 1m) fails Refusal.has_team(_)
  }

  Disk.restart(each(0..10))
  expect desk.inspect("drill").teams.has("teknaf")
}

test "a village that's told it has asked already still has its request after a power cut" {
  desk.create("drill")

  // The first `need` was killed before the request's name reached the disk.
  request = Request { number: 1, urgency: 0, roles: ["medic"], answer_within_ms: 1m }
  io.save("drill/requests/.unfinished", json.encode(request))
  io.rename("drill/requests/.unfinished", "drill/requests/teknaf.json", durable: false)
  expect ask("drill", "teknaf", ["medic"], 0, 1m) fails Refusal.has_asked(_)

  Disk.restart(each(0..10))
  expect desk.inspect("drill").requests.has("teknaf")
}

test "a release that finds the hold gone already still outlasts a power cut" {
  desk.create("drill")
  ask("drill", "teknaf", ["medic"], 0, 1m, hold: 1h)

  // The first `release` was killed before its rename reached the disk.
  request = Request { number: 1, urgency: 0, roles: ["medic"], answer_within_ms: 1m }
  io.save("drill/requests/.unfinished", json.encode(request))
  io.rename("drill/requests/.unfinished", "drill/requests/teknaf.json", durable: false)
  set_hold("drill", "teknaf", none)

  Disk.restart(each(0..10))
  expect desk.inspect("drill").requests.get("teknaf") == request
}
