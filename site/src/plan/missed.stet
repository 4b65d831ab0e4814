// Why a curb couldn't be swept.
import ../town/signs { Day }
import ../town/sweeper { Settings, seconds_for }
import ../town/town { Curb, Town }
import ./dispatch { Dispatch }
import ./network { Network, Networks, yard }

// The later a reason is in this list, the nearer a sweeper came to doing the curb.
pub type Reason =
  | closed
  | no_yard
  | nobody_works
  | no_way_there
  | no_way_back
  | too_long
  | too_brief
  | outside_shift
  | no_time

pub fn Reason.explanation(self, day: Day) -> Text {
  match self {
    :closed => "Its block is closed for road works."
    :no_yard => "The town has no yard to start from."
    :nobody_works => "No sweeper works on {day.title}."
    :no_way_there => "There's no legal way to get there from the yard."
    :no_way_back => "There's no legal way back to the yard from there."
    :too_long => "It takes more than one hopper or one tank."
    :too_brief => "Its hours are shorter than it takes to sweep."
    :outside_shift => "Its hours don't fit in the shift."
    :no_time => "No time was found for it among the other curbs."
  }
}

pub data Miss { key curb: Curb, reason: Reason }

pub fn misses_of(dispatch: Dispatch, networks: Networks) -> List<Miss> {
  claim result.map(miss => miss.curb) == dispatch.missed
  claim every miss in result {
    (miss.reason == :closed) == (dispatch.town.blocks.get(miss.curb.block)?.is_closed == true)
  }

  dispatch.missed.map(curb => Miss {
    curb,
    reason: fleets_reason(dispatch.town, networks, dispatch.day, curb),
  })
}

fn fleets_reason(town: Town, networks: Networks, day: Day, curb: Curb) -> Reason {
  if town.block(curb.block).is_closed { return :closed }
  if town.yard is none { return :no_yard }

  town.working_on(day)
      .map(sweeper => reason_for(town, sweeper.settings, networks.of(sweeper), day, curb))
      .max_by(reason => Int(reason))
    else :nobody_works
}

fn reason_for(town: Town, settings: Settings, network: Network, day: Day, curb: Curb) -> Reason {
  place = network.place_of(town.lane_beside(curb))
  there = network.leg(yard, place) else return :no_way_there
  back = network.leg(place, yard) else return :no_way_back
  block = town.block(curb.block)
  if not block.load().fits(settings.capacity()) { return :too_long }

  hours = town.hours_at(curb, day) else panic("only a curb that's due can be missed")
  work = seconds_for(block.line.feet(), settings.sweeping_mph)
  if hours.first_second() + work > hours.last_second() { return :too_brief }

  shift = settings.shift
  end = max(shift.first_second() + there.seconds, hours.first_second()) + work
  if end > min(hours.last_second(), shift.last_second() - back.seconds) {
    :outside_shift
  } else {
    :no_time
  }
}
