import random
import ./plan
import ./samples { example, example_text }

// Returns the complaint about the example, once a part of it has been changed.
fn complaint(part: Str, changed: Str) -> Text {
  _ = read(example_text.replace(part, changed)) catch e { return e.message }
  "accepted"
}

test "a tug works only where and how its attachments say" {
  sample = example()
  (atlas, dolly) = (sample.tugs[0], sample.tugs[3])
  [bow, port_shoulder, .., stern] = sample.ship.stations else panic("the example has six")
  expect atlas.arcs_at(stern, :pull) == [angles.all_round]
  expect dolly.arcs_at(bow, :pull) == [Arc { from: 315, to: 45 }]
  expect dolly.arcs_at(port_shoulder, :push) == [angles.all_round]
  expect dolly.arcs_at(port_shoulder, :pull).is_empty() and dolly.arcs_at(stern, :pull).is_empty()
}

// By hand, the pressures are 134.87 Pa on 9000 m² at a cy of 0.9, and 132.33 Pa on 3480 m² at 1.65.
test "the loads use the densities that were entered" {
  var sample =
    read(example_text.replace(`"tugs":`, `"air_density": 1.3, "water_density": 1000, "tugs":`))
  sample.current = Flow { from: 90, speed_kn: 1.0 }
  expect sample.wind_load(Flow { from: 90, speed_kn: 28.0 }).starboard.round_to(1) == -111.4
  expect sample.current_load().starboard.round_to(1) == -77.5
}

test "a bad value is reported with its place" {
  expect complaint(`"pull_t": 70`, `"pull_t": -70`)
    == `"tugs[0].pull_t": must be above 0, and at most 10000`
  expect complaint(`"pull_t": 70`, `"pul_t": 70`)
    == `"tugs[0]": line 5: pul_t isn't allowed here. Did you mean pull_t?`
  expect complaint(`"speed_kn": 28`, `"speed_kn": 1e300`) == `"wind.speed_kn": must be 0 to 200`
  expect complaint(`"to": 45`, `"to": 361`)
    == `"tugs[3].attachments[0].angles.to": must be 0 to 360`
  expect complaint(`"cy": -0.9`, `"cy": 0.9`)
    == `"ship.above_water.coefficients[3]": would draw the ship upstream: `
      + "cx is positive forward, and cy to starboard"
  expect complaint(`"Atlas"`, `"At\nlas"`) == `"tugs[0].name": must be a line of printable text`
  expect complaint(`"kind": "propeller"`, `"kind": "tunnel"`)
    == `"ship.thrusters[1]": only a propeller has astern_t`
}

// A wind on her starboard bow would set her 56 t to starboard, and only 11 t astern.
test "a sideways coefficient of the wrong sign is refused, though the forward one is larger" {
  expect complaint(`"cx": -0.62, "cy": -0.48`, `"cx": -0.62, "cy": 0.48`)
    .contains("would draw the ship upstream")
}

// A hull acts as a wing, so a current on the bow may draw her ahead while it sets her sideways.
test "a forward force from a current on the bow is accepted, if she's still set downstream" {
  expect complaint(`"cx": -0.25, "cy": -0.85`, `"cx": 0.6, "cy": -0.85`) == "accepted"
}

// A row and its opposite give opposite forces, so just one of them can be right.
test "of any row and its opposite, the one that sets her downstream is accepted" (
  seed: Int,
  is_wind: Bool,
) {
  var rng = random.new(seed)
  flow = Flow { from: rng.between(1, 359), speed_kn: 1.0 }
  (cx, cy) = (rng.float() - 0.5, rng.float() - 0.5)
  still = loads.Coefficients { from: 0, cx: 0.0, cy: 0.0, cn: 0.0 }
  blank = loads.Coefficients { ..still, from: flow.from }
  var sample = Job { ..example(), current: flow }
  edit profile = if is_wind { sample.ship.above_water } else { sample.ship.below_water }
  profile = Profile {
    front_area_m2: F64(rng.between(1, 2000)),
    side_area_m2: F64(rng.between(1, 10_000)),
    coefficients: [still, blank, loads.Coefficients { ..still, from: 360 }],
  }

  accepted = [1.0, -1.0].filter_map(sign => {
    row = "\{\"from\": {flow.from}, \"cx\": {sign * cx}, \"cy\": {sign * cy}, \"cn\": 0}"
    read(json.encode(sample).replace(json.encode(blank), row)) catch _ { return none }
  })

  expect accepted.size == 1
  load = if is_wind { accepted[0].wind_load(flow) } else { accepted[0].current_load() }
  upstream = loads.force_at(Point { x_m: 0.0 }, F64(flow.from), 1.0)
  expect load.forward * upstream.forward + load.starboard * upstream.starboard <= 0.0
}

test "parts that don't agree are refused" {
  expect complaint("Brage", "Atlas") == "two tugs are named Atlas"
  expect complaint(`"Stern"`, `"Bow"`) == "two stations are named Bow"
  expect complaint("Main engine", "Bow thruster") == "two thrusters are named Bow thruster"
  expect complaint("143", "288") == "Bow is off the ship: positions are measured from midships"
  expect complaint(`"station": "Bow"`, `"station": "Mast"`) == "Dolly: the ship has no station Mast"
  no_work = "Dolly: Bow allows none of the work listed for it"
  expect complaint(`"from": 315, "to": 45`, `"from": 170, "to": 190`) == no_work
  expect complaint(`"station": "Bow"`, `"station": "Bow", "only": "push"`) == no_work
}

// A name that's pasted from a document may come with a no-break space.
fn padded(edit rng: random.Rng, name: Str) -> Text {
  spaces = ["", " ", "  ", "\u{a0}", " \u{3000}"]
  "{spaces[rng.below(spaces.size)]}{name}{spaces[rng.below(spaces.size)]}"
}

test "two names are a repeat just when they're the same between the spaces at their ends" (
  seed: Int,
) {
  (what, other) = (each("tugs", "stations", "thrusters"), each("No 1", "No  1", "No1", "no 1"))
  var rng = random.new(seed), sample = example()
  (first, second) = (padded(edit rng, "No 1"), padded(edit rng, other))
  match what {
    "tugs" => (sample.tugs[0].name, sample.tugs[2].name) = (first, second)
    "stations" => (sample.ship.stations[2].name, sample.ship.stations[5].name) = (first, second)
    else => (sample.ship.thrusters[0].name, sample.ship.thrusters[1].name) = (first, second)
  }

  if other == "No 1" {
    expect complaint(example_text, json.encode(sample)) == "two {what} are named No 1"
  } else {
    expect read(json.encode(sample)) == sample
  }
}

test "each tug of a job that's accepted gets a station, if it has them all to itself" (seed: Int) {
  sample = read(json.encode(samples.drawn(seed, 3, 2))) catch _ { return }
  for tug in sample.tugs {
    expect plan.make(Job { ..sample, tugs: [tug] }).orders.tugs.size == 1
  }
}

test "damaged input is read or refused, without a panic" (position: u16, new_byte: u8?) {
  var input = copy example_text.bytes
  index = Int(position) % input.size
  if new_byte is some(byte) { input[index] = byte } else { input.truncate(index) }
  _ = read(input.utf8_lossy()) catch e { expect not e.message.is_empty() }
}
