import random
import ./lineup { alone }
import ../town/fixtures { at, long_town }
import ../town/geometry { Line }
import ../town/scribbles { any_sign, close_some, one_of, scribbled_town }
import ../town/streets { set_closed }
import ../town/town { Block, curbs_of }
import ./week { plan_week }

// Renames something, or changes Monday's signs or pins, as the page's controls do.
fn change_apart_from_tuesday(edit town: Town, edit rng: random.Rng) {
  curb = one_of(town.curbs(), edit rng)
  match rng.below(6) {
    0 => town.name += "ville"
    1 => town.block(curb.block).street += " West"
    2 => for edit pin in town.pins { pin.note += "Joe" }
    3 => town.pins.retain(pin => pin.day != :monday)
    4 => pin_two_curbs(edit town, :monday)
    else => if town.hours_at(curb, :tuesday) is some(hours) {
      town.post(curb, Sign { days: one_of([[:tuesday], [:monday, :tuesday]], edit rng), hours })
    } else {
      town.post(curb, one_of([none, Sign { ..any_sign(edit rng), days: [:monday] }], edit rng))
    }
  }
}

fn pin_two_curbs(edit town: Town, day: Day) {
  free = town.curbs_due(day).filter(curb => not pins.is_pinned(town, curb, day))
  if free.size >= 2 { town.pins.push(Pin { day, curbs: free[..2] }) }
}

test "a day is searched again for its own pins, and not for names or other days" (seed: u32) {
  var rng = random.new(seed)
  var town = scribbled_town(edit rng, 6)
  if town.blocks.is_empty() { return }

  pin_two_curbs(edit town, :tuesday)
  var project = Project { town: copy town }
  project.settle(:tuesday, alone([]))
  for _ in 0..12 {
    change_apart_from_tuesday(edit town, edit rng)
    project.set_town(town)
    expect not project.order_on(:tuesday).is_stale
  }

  for edit pin in town.pins { pin.curbs.reverse() }
  project.set_town(town)
  expect project.order_on(:tuesday).is_stale == not town.pins_on(:tuesday).is_empty()
}

test "any town that's made with the page's tools opens again, with the same routes" (seed: u32) {
  var rng = random.new(seed)
  before = plan_week(Project { town: scribbled_town(edit rng, 3 + Int(seed % 18)) }, effort: 0)
  opened = read_project(json.encode(before.project)) else panic("it can't be read back")
  expect opened == before.project and plan_week(opened).days == before.days
}

// Each block is a random stretch of one straight road, with its ends rounded to a foot.
test "two blocks along one road are opened just if they share none of it" (seed: u32) {
  var rng = random.new(seed), town = Town {}
  from = at(rng.below(2000), rng.below(2000))
  road = Line { from, to: at(rng.below(8000) - 4000, one_of([from.y, 5000], edit rng)) }
  if road.length() < 400.0 { return }

  spans = [1, 2].map(_ => {
    start = rng.below(10)
    (start, start + 1 + rng.below(10 - start))
  })

  for i, span in spans {
    line = Line { from: road.point_at(F64(span.0) / 10.0), to: road.point_at(F64(span.1) / 10.0) }
    town.blocks[i + 1] = Block {
      street: "Main St",
      line: one_of([line, line.reversed()], edit rng),
    }
  }

  are_apart = spans[0].1 <= spans[1].0 or spans[1].1 <= spans[0].0
  expect (read_project(json.encode(Project { town })) is not none) == are_apart
}

test "closing blocks loses nothing, even if the town is saved and edited before they reopen" (
  seed: u32,
) {
  var rng = random.new(seed)
  entered = scribbled_town(edit rng, 3 + Int(seed % 10))
  var town = copy entered
  close_some(edit town, edit rng)

  // Posting a sign tidies the pins, as opening a save does.
  for curb in town.curbs() { town.post(curb, town.sign_at(curb)) }
  before = plan_week(Project { town }, effort: 0)
  opened = read_project(json.encode(before.project)) else panic("it can't be read back")
  expect opened == before.project and plan_week(opened).days == before.days

  var reopened = copy opened.town
  for id in town.blocks.keys() { set_closed(edit reopened, id, false) }
  expect reopened == entered
}

test "closing a block replans every day" {
  expect days_replanned_by(town => set_closed(edit town, 1, true)) == Day.all
}

test "a file is refused unless it has one to four sweepers that can be told apart" {
  text = json.encode(Project { town: long_town(sweepers: 4) })
  expect read_project(text) is not none
  expect read_project(text.replace("Sweeper 2", " ")) is none
  expect read_project(text.replace("Sweeper 2", "sweeper  4")) is none
  expect read_project(text.replace(`"id":2`, `"id":3`)) is none
  expect read_project(text.replace(`"sweepers":[`, `"sweepers":[{"id":5,"name":"Fifth"},`)) is none
  expect read_project(text.replace(`"sweepers":[`, `"sweepers":[],"unknown":[`)) is none
}

// Sweeper 1 works every day, and Sweeper 2 on Tuesday and Wednesday. It has a pin on Monday.
fn days_replanned_by(change: fn(edit Town)) -> List<Day> {
  var town = long_town(sweepers: 2)
  town.sweepers[1].days = [:tuesday, :wednesday]
  town.pins = [Pin { day: :monday, curbs: curbs_of(1), sweeper: 2 }]
  var project = plan_week(Project { town: copy town }, effort: 0).project
  change(edit town)
  project.set_town(town)
  Day.all.filter(day => project.order_on(day).is_stale)
}

test "a change to the fleet replans only the days that it bears on" {
  expect days_replanned_by(town => town.sweepers[1].name = "Old Blue").is_empty()
  expect days_replanned_by(town => town.sweepers[1].days = [:wednesday, :friday])
    == [:tuesday, :friday]
  expect days_replanned_by(town => town.sweepers[1].settings.can_u_turn = true)
    == [:tuesday, :wednesday]
  expect days_replanned_by(town => town.set_fleet([town.sweepers[0]]))
    == [:monday, :tuesday, :wednesday]
  expect days_replanned_by(town => town.sweepers.push(Sweeper {
    id: 3,
    name: "3",
    days: [:sunday],
  })) == [:sunday]

  expect days_replanned_by(town => town.pins[0].sweeper = none) == [:monday]
}
