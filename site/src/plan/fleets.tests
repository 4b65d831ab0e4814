// Days that are planned for several sweepers.
import random
import ../town/fixtures {
  Quirk, at, avenue_grid, draw_through, grid_town, left, long_town, right, sign, town_with,
  with_sweepers,
}
import ../town/pins { Pin }
import ../town/scribbles { add_sweepers, any_sweeper, scribbled_town }
import ../town/signs { Day, Hours, Sign }
import ../town/sweeper { Settings, Sweeper }
import ../town/town { Town }
import ./dispatch { Dispatch }
import ./helpers { after, monday_in }
import ./lineup { Lineup }
import ./network { Networks }
import ./problem { Stop }
import ./project { Project }
import ./rank { Rank }
import ./schedule { schedule }
import ./week { plan_week }

fn counts(dispatch: Dispatch) -> List<Int> { dispatch.routes.map(route => route.swept().size) }

test "when the hours are too short for one sweeper, two take a street each" {
  expect counts(monday_in(long_town(minutes: 40))) == [2]

  monday = monday_in(long_town(minutes: 40, sweepers: 2))
  expect monday.routes.map(route => route.swept()).sorted_by(curbs => curbs[0].block)
    == [[right(1), left(1)], [right(2), left(2)]]
  expect monday.rank() == Rank { sent_out: 2 }
}

test "a sweeper whose tank is too small stays in the yard" {
  (small, other) = each((0, 1), (1, 0))
  var town = long_town(sweepers: 2)
  town.sweepers[small].settings.water_miles = 0.5
  expect counts(monday_in(town))[other] == 4 and monday_in(town).sent_out() == 1
}

test "only a sweeper that can make a U-turn goes where there's no other way back" {
  var town = Town {}
  draw_through(edit town, "Main St", [at(0, 0), at(5280, 0)])
  draw_through(edit town, "Exit Rd", [at(5280, 0), at(6280, 0)])
  town.block(2).traffic = :forward_only
  town.post(right(1), sign(8, 10))
  before = plan_week(Project { town })
  expect before.on(:monday).misses.map(miss => miss.reason) == [:no_way_back]

  monday = after(before, it => {
    it = with_sweepers(it, 2)
    it.sweepers[1].settings.can_u_turn = true
  }).on(:monday).dispatch

  expect counts(monday) == [0, 1] and monday.brushes_up_feet() == 5280
}

test "one sweeper does all of a pin, even if that makes both drive further" {
  var town = long_town(minutes: 40, sweepers: 2)
  town.pins = [Pin { day: :monday, curbs: [right(1), right(2)] }]
  monday = monday_in(town)
  expect monday.routes.any(route => route.swept() == [right(1), right(2)])
  expect monday.rank() == Rank { sent_out: 2, driving: 4 * 5280 }
}

test "a pin that takes two sweepers isn't kept, and its curbs are still swept" {
  var town = long_town(minutes: 40, sweepers: 2)
  town.pins = [Pin { day: :monday, curbs: [right(1), left(1), right(2)] }]
  expect monday_in(town).rank() == Rank { broken_pins: 1, sent_out: 2 }
}

// Its western half has 161 curbs, all posted for Monday from 8 to 11.
fn crowded_grid() -> Town {
  avenue_grid(14, line => if line.point_at(0.5).x < 4200 { sign(8, 11) } else { none })
}

test "two sweepers miss none of a grid that's too much for one, and a third stays in the yard" {
  set_time_limit(3m)

  // One sweeper misses 72. That would vary by a curb or two with the order that streets are drawn
  // in.
  one = plan_week(Project { town: crowded_grid() })
  expect counts(one.on(:monday).dispatch) == [161 - 72]

  two = after(one, town => town = with_sweepers(town, 2))
  expect two.on(:monday).dispatch.swept().size == 161
  expect two.on(:monday).dispatch.brushes_up_feet() * 10 <= 186 * 5280

  three = after(two, town => town = with_sweepers(town, 3)).on(:monday).dispatch
  expect three.missed.is_empty() and counts(three)[2] == 0
}

test "a pin for one sweeper is kept only by that one, until it's removed" {
  var town = long_town(sweepers: 2)
  town.pins = [Pin { day: :monday, curbs: [right(2), left(2)], sweeper: 2 }]
  pinned = after(plan_week(Project { town: long_town(sweepers: 2) }), it => it = copy town)
  expect counts(pinned.on(:monday).dispatch) == [0, 4]
  expect pinned.on(:monday).dispatch.rank() == Rank { sent_out: 1 }

  off = after(pinned, it => it.sweepers[1].days = [:tuesday])
  expect counts(off.on(:monday).dispatch) == [4, 0]
  expect off.on(:monday).dispatch.rank() == Rank { broken_pins: 1, sent_out: 1 }

  removed = after(off, it => it.set_fleet([it.sweepers[0]]))
  expect removed.project.town.pins.map(pin => pin.sweeper) == [none]
  expect removed.on(:monday).dispatch.rank() == Rank { sent_out: 1 }
}

test "a pin that its sweeper can't do goes to another, and isn't kept" {
  var town = long_town(sweepers: 2)
  town.sweepers[1].settings.water_miles = 0.5
  town.pins = [Pin { day: :monday, curbs: [right(2), left(2)], sweeper: 2 }]
  expect counts(monday_in(town)) == [4, 0] and monday_in(town).broken_pins() == 1
}

test "a pin for any sweeper makes way for one that has to have that sweeper" {
  var town = long_town(minutes: 40, sweepers: 2)
  town.pins = [
    Pin { day: :monday, curbs: [right(1), left(1)] },
    Pin { day: :monday, curbs: [right(2), left(2)], sweeper: 1 },
  ]
  monday = plan_week(Project { town }, effort: 0).on(:monday).dispatch
  expect monday.rank() == Rank { sent_out: 2 } and monday.routes[0].swept() == [right(2), left(2)]
}

test "of two pins that clash, the one that would cause misses is broken" {
  var town = long_town()
  town.post(right(1), sign(8, 9))
  town.post(left(1), sign(10, 11))
  for curb in [left(2), right(2)] { town.post(curb, sign(9, 10)) }
  town.pins = [
    Pin { day: :monday, curbs: [right(1), left(1)] },
    Pin { day: :monday, curbs: [left(2), right(2)] },
  ]
  expect monday_in(town).routes[0].swept() == [right(1), left(2), right(2), left(1)]
}

test "of sweepers that are alike, the first that works goes out" {
  var week = plan_week(Project { town: long_town(sweepers: 3) })
  expect counts(week.on(:monday).dispatch) == [4, 0, 0]
  week = after(week, town => town.sweepers[0].days = [])
  expect counts(week.on(:monday).dispatch) == [0, 4, 0]
  expect counts(after(week, town => town.sweepers[0].days = [:monday]).on(:monday).dispatch)
    == [4, 0, 0]
}

// Monday has 80 curbs, which one sweeper can do if it refills once.
fn busy_monday() -> Town {
  var town = grid_town(4)
  for curb in town.curbs() { town.post(curb, sign(8, 11)) }
  town
}

test "a long route goes whole to a sweeper that would drive less" {
  before = plan_week(Project { town: busy_monday() })
  expect before.on(:monday).dispatch.yard_trips() == 1

  monday = after(before, town => {
    town = with_sweepers(town, 2)
    town.sweepers[1].settings = Settings { hopper_miles: 9.0, water_miles: 9.0 }
  }).on(:monday).dispatch

  expect counts(monday) == [0, 80] and monday.yard_trips() == 0
}

test "once the hours are long enough for one sweeper, the others stay in the yard" {
  var town = with_sweepers(busy_monday(), 4)
  for curb in town.curbs() {
    town.post(curb, Sign { days: [:monday], hours: Hours { from: 480, until: 520 } })
  }

  before = plan_week(Project { town })
  expect before.on(:monday).dispatch.sent_out() == 3

  longer = after(before, it => for curb in it.curbs() { it.post(curb, sign(8, 11)) })
  expect counts(longer.on(:monday).dispatch) == [80, 0, 0, 0]
}

// Tries every lineup that begins with this one, giving more stops to sweeper `first` or a later
// one.
fn best_rank(town: Town, networks: Networks, lineup: Lineup, first: Size) -> (Int, Int, Int, Int)? {
  dispatch = try schedule(town, networks, :monday, lineup)
  var best = rank_by_hand(dispatch)
  for who in first..town.sweepers.size {
    stops = lineup.of(town.sweepers[who].id)
    for curb in dispatch.missed {
      ways: List<List<Stop>> = [[:curb(curb)], [:yard, :curb(curb)]]
      for way in ways[..if stops.is_empty() { 1 } else { 2 }] {
        var longer = copy lineup
        longer.set(town.sweepers[who].id, stops + way)
        best = min(best, best_rank(town, networks, longer, who) else best)
      }
    }
  }

  best
}

// Broken pins, then misses, then sweepers sent out, and then driving, in which a trip to the yard
// counts as half a mile. This is worked out from the steps, apart from the code's own rank.
fn rank_by_hand(dispatch: Dispatch) -> (Int, Int, Int, Int) {
  out = dispatch.routes.filter(route => route.steps.size > 0)
  broken = dispatch.town.pins.count(
    pin => pin.day == dispatch.day and not out.any(route => {
      swept = route.steps.filter_map(step => step.swept)
      (pin.sweeper else route.sweeper.id) == route.sweeper.id
        and List.filled_by(swept.size, i => i).any(i => swept[i..].starts_with(pin.curbs))
    })
  )

  steps = out.flat_map(route => route.steps)
  feet =
    steps.filter(step => step.swept is none).sum(step => dispatch.town.line_of(step.lane).feet())
  trips = steps.count(step => step.leaves_yard) - out.size
  (broken, dispatch.missed.size, out.size, feet + trips * 2640)
}

fn expect_best_lineup(quirks: [Quirk], seed: u32) {
  var town = town_with(quirks), rng = random.new(seed)
  for i, curb in town.curbs_due(:monday) {
    if i >= 4 { town.post(curb, none) }
  }

  var due = town.curbs_due(:monday)
  rng.shuffle(edit due)
  town.pins = due.chunks(2)
    .filter(curbs => curbs.size == 2 and rng.below(3) == 0)
    .map(curbs => Pin { day: :monday, curbs })
  add_sweepers(edit town, edit rng)

  monday = monday_in(town)
  (broken_pins, missed, sent_out, driving) = rank_by_hand(monday)
  expect monday.rank() == Rank { broken_pins, missed, sent_out, driving }
  expect rank_by_hand(monday) == best_rank(town, Networks(town), Lineup {}, 0)
}

test "on a day of up to four curbs, a fleet does as well as by trying every lineup" (
  quirks: List<Quirk>,
  seed: u32,
) {
  set_time_limit(3m)
  expect_best_lineup(quirks, seed)
}

test "a curb moves to the sweeper that has a pin, though the pin must then break off to refill" {
  expect_best_lineup(
    [:post(6, 0, 1), :allow_u_turns, :shrink_tank, :post(8, 0, 3), :post(0, 0, 1), :post(1, 1, 2)],
    6,
  )
}

test "two pins each break off to refill, if that's shorter than one refill between them" {
  expect_best_lineup(
    [:post(6, 0, 1), :allow_u_turns, :shrink_tank, :post(8, 0, 3), :post(0, 0, 4), :post(1, 3, 2)],
    6,
  )
}

// No sweeper goes out, without a pin of its own, while an earlier one that's like it stays.
fn expect_list_order(dispatch: Dispatch) {
  for i, late in dispatch.routes {
    own = dispatch.town.pins_on(dispatch.day).filter(pin => pin.sweeper == late.sweeper.id)
    if not late.goes_out() or own.any(pin => dispatch.keeps(pin)) { continue }
    expect dispatch.routes[..i].all(early => {
      early.goes_out()
        or early.sweeper.settings != late.sweeper.settings
        or not early.sweeper.days.has(dispatch.day)
    })
  }
}

fn expect_no_worse_with_more(seed: u32) {
  var rng = random.new(seed)
  var town = scribbled_town(edit rng, 3 + Int(seed % 5))
  town.sweepers[0].settings.sweeping_mph = 1 + rng.below(4)
  add_sweepers(edit town, edit rng)
  if town.sweepers.size > 2 { town.set_fleet(town.sweepers[..2]) }
  var week = plan_week(Project { town }, effort: 1)
  for _ in 0..3 {
    fleet = week.project.town.sweepers
    var more: List<Sweeper> = copy fleet
    if fleet.size < 4 and rng.below(2) == 0 {
      more.push(any_sweeper(fleet[fleet.size - 1], edit rng))
    } else {
      more[rng.below(more.size)].days = Day.all
    }

    next = after(week, it => it.set_fleet(copy more), effort: 1)
    for day in Day.all {
      expect rank_by_hand(next.on(day).dispatch) <= rank_by_hand(week.on(day).dispatch)
      expect_list_order(next.on(day).dispatch)
    }

    week = next
  }
}

test "another sweeper, or another working day, never makes a day rank worse" (seed: u32) {
  set_time_limit(3m)
  expect_no_worse_with_more(seed)
}

test "a larger fleet leaves a day no worse, though the search ends with 650 feet more driving" {
  expect_no_worse_with_more(533)
}
