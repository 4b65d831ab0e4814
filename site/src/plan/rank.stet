// Which of two plans for a day is better.

// Less is better, and each field counts only if those before it tie. `driving` is the feet with the
// brushes up, plus a charge for each trip to the yard.
pub data Rank { broken_pins: Int = 0, missed: Int = 0, sent_out: Int = 0, driving: Int = 0 }

pub Rank is Ordered

pub type Gain = kept_pins | swept_curbs(Int) | spared_sweepers(Int) | less_driving

// What makes this rank better than a worse one.
pub fn Rank.gain_over(self, worse: Rank) -> Gain {
  if @broken_pins < worse.broken_pins { return :kept_pins }
  if @missed < worse.missed { return :swept_curbs(worse.missed - @missed) }
  if @sent_out < worse.sent_out { return :spared_sweepers(worse.sent_out - @sent_out) }
  :less_driving
}

// The best that a plan could rank if it kept the same pins, and swept this many more curbs.
pub fn Rank.at_best(self, more_curbs: Int) -> Rank {
  Rank { broken_pins: @broken_pins, missed: @missed - more_curbs }
}
