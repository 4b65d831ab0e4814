import random
import ../town/fixtures {
  long_town, with_sweepers, Quirk, Small, at, draw_through, inside_posted, left, right, sign,
  town_with,
}
import ../town/geometry { miles_text }
import ../town/pins { Pin }
import ../town/sample { sample_town }
import ../town/scribbles { add_sweepers }
import ../town/signs { Hours }
import ../town/sweeper { Settings }
import ./helpers { monday_in }
import ./rank { Rank }
import ./week { plan_week }

fn stray_spur() -> Town {
  var town = inside_posted()
  for curb in curbs_of(5) { town.post(curb, sign(8, 10, day: :friday)) }
  town
}

test "a dead end on a day of its own costs the drive there and back" {
  [best, ..] = advice_for(plan_week(Project { town: stray_spur() })) else panic("there's no advice")
  expect best.curbs == [left(5), right(5)] and best.proposed == sign(8, 10)
  expect (best.feet_saved, best.misses_saved) == (5280, 0)
}

test "a stray sign is pointed out even if the road to it has no signs" {
  var town = inside_posted()
  draw_through(edit town, "Far Ln", [at(5280, 0), at(5280, -400)])
  for curb in curbs_of(6) { town.post(curb, sign(8, 10, day: :friday)) }

  [only] = advice_for(plan_week(Project { town })) else panic("there should be one piece of advice")
  expect only.curbs == [left(6), right(6)] and only.proposed == sign(8, 10)
  expect (only.feet_saved, only.misses_saved) == (5280, 0)
}

test "a lane is pointed out wherever it is, if the town's hours would save a mile" (
  blocks_away: Small,
  day: Day,
  start: Small,
) {
  var town = inside_posted()
  draw_through(edit town, "Far Ln", List.filled_by(blocks_away + 2, i => at(2640, 2640 + i * 500)))
  lane = curbs_of(6 + blocks_away)
  var matching = copy town
  for curb in lane {
    town.post(curb, sign(start + 3, start + 4, day: day))
    matching.post(curb, sign(8, 10))
  }

  weeks = [town, matching].map(it => plan_week(Project { town: it }, effort: 1))
  feet = weeks.map(it => it.days.sum(plan => plan.dispatch.brushes_up_feet()))
  is_missed = weeks[0].days.any(plan => not plan.misses.is_empty())
  if is_missed or feet[0] - feet[1] >= 5280 {
    expect advice_for(weeks[0]).any(advice => advice.curbs == lane)
  }
}

expect advice_for(plan_week(Project { town: inside_posted() })).is_empty()

test "pinned curbs aren't moved to another day" {
  town = Town { ..stray_spur(), pins: [Pin { day: :friday, curbs: [right(5), left(5)] }] }
  expect advice_for(plan_week(Project { town })).all(advice => not advice.curbs.has(right(5)))
}

// Main St has no signs, and leads to Elm St, whose sides are posted on different days.
fn alternate_sides() -> Town {
  var town = Town {}
  draw_through(edit town, "Main St", [at(0, 0), at(2640, 0)])
  draw_through(edit town, "Elm St", [at(2640, 0), at(3300, 0)])
  town.post(right(2), sign(8, 10))
  town.post(left(2), sign(8, 10, day: :tuesday))
  town
}

test "a block's sides aren't given the same hours, which would leave nowhere to park" {
  expect advice_for(plan_week(Project { town: alternate_sides() })).is_empty()
}

test "sides that are already posted together may be moved together" {
  var town = alternate_sides()
  town.post(left(2), sign(8, 10))
  draw_through(edit town, "Ash Ct", [at(3300, 0), at(3960, 0)])
  for curb in curbs_of(3) { town.post(curb, sign(8, 10, day: :tuesday)) }

  [only] = advice_for(plan_week(Project { town })) else panic("there should be one piece of advice")
  expect only.curbs == curbs_of(2) and only.proposed == sign(8, 10, day: :tuesday)
  expect miles_text(only.feet_saved) == "1.5 mi"
}

test "a side may be given hours that only touch the other side's" {
  var town = alternate_sides()
  draw_through(edit town, "Ash Ct", [at(3300, 0), at(3960, 0)])
  town.post(left(3), sign(10, 12))

  [only] = advice_for(plan_week(Project { town })) else panic("there should be one piece of advice")
  expect only.curbs == [left(2)] and only.proposed == sign(10, 12)
}

test "the sample's three odd signs come first" {
  town = sample_town()
  streets = advice_for(plan_week(Project { town })).map(it => town.block(it.curbs[0].block).street)
  expect streets[..3].sorted() == ["9th Ave", "Heron Ct", "Quarry Ln"]
}

fn expect_true_advice(town: Town) {
  before = plan_week(Project { town }, effort: 1)
  for advice in advice_for(before) {
    after = plan_week(advice.applied_to(copy before.project))
    feet = [before, after].map(it => it.days.sum(plan => plan.dispatch.brushes_up_feet()))
    misses = [before, after].map(it => it.days.sum(plan => plan.misses.size))
    expect (feet[0] - feet[1], misses[0] - misses[1]) == (advice.feet_saved, advice.misses_saved)
    expect advice.proposed.days.size == advice.posted.days.size

    out = [before, after].map(it => it.days.sum(plan => plan.dispatch.sent_out()))
    expect out[1] - out[0] == advice.more_sent_out and (out[1] <= out[0] or misses[1] < misses[0])
  }
}

test "taking the advice gains just what it says, and sweeps as often" (quirks: List<Quirk>) {
  expect_true_advice(town_with(quirks))
}

test "taking the advice gains just what it says for a fleet" (quirks: List<Quirk>, seed: u32) {
  set_time_limit(3m)
  var town = town_with(quirks), rng = random.new(seed)
  add_sweepers(edit town, edit rng)
  expect_true_advice(town)
}

// Main St's hours have time for its own two curbs. Elm St carries on from its far end.
fn tight_main_st(elm: Sign) -> Town {
  var town = with_sweepers(Town {}, 2)
  draw_through(edit town, "Main St", [at(0, 0), at(5280, 0)])
  draw_through(edit town, "Elm St", [at(5280, 0), at(10_560, 0)])
  for curb in curbs_of(1) {
    town.post(curb, Sign { days: [:monday], hours: Hours { from: 480, until: 520 } })
  }

  for curb in curbs_of(2) { town.post(curb, copy elm) }
  town
}

test "a change that sends out another sweeper is offered if it saves a miss" {
  advice = advice_for(plan_week(Project { town: tight_main_st(sign(3, 4)) }))
  expect advice.map(it => (it.curbs, it.misses_saved, it.more_sent_out)) == [(curbs_of(2), 2, 1)]
}

test "a change that sends out another sweeper isn't offered if it only saves driving" {
  // Sweeper 1 can't turn at the end of Main St, so it comes back the long way. Sweeper 2 can, but
  // its shift ends before Main St's hours, and with Elm St's hours both would have to go out.
  var town = long_town(minutes: 40, sweepers: 2)
  draw_through(edit town, "Far Ln", [at(5280, 0), at(7920, 0)])
  for curb in curbs_of(1) { town.post(curb, sign(10, 11)) }
  town.sweepers[1].settings = Settings { can_u_turn: true, shift: sign(6, 9).hours }
  before = plan_week(Project { town })
  expect before.on(:monday).dispatch.rank() == Rank { sent_out: 1, driving: 5280 }

  for curb in curbs_of(1) { town.post(curb, town.sign_at(right(2))) }
  expect monday_in(town).rank() == Rank { sent_out: 2 }
  expect advice_for(before).is_empty()
}
