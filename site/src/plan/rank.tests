test "pins outrank misses, which outrank sweepers, which outrank driving" {
  expect Rank { broken_pins: 1 } > Rank { missed: 99, sent_out: 4, driving: 999_999 }
  expect Rank { missed: 1 } > Rank { sent_out: 4, driving: 999_999 }
  expect Rank { sent_out: 1 } > Rank { driving: 999_999 }
  expect Rank { driving: 1 } > Rank {}
}

test "a better plan's gain is the first thing that it does better, whatever comes after" {
  worse = Rank { broken_pins: 1, missed: 5, sent_out: 3, driving: 100 }
  expect Rank { broken_pins: 0, missed: 4, sent_out: 2 }.gain_over(worse) == :kept_pins
  expect Rank { ..worse, missed: 2, sent_out: 2 }.gain_over(worse) == :swept_curbs(3)
  expect Rank { ..worse, sent_out: 1, driving: 50 }.gain_over(worse) == :spared_sweepers(2)
  expect Rank { ..worse, driving: 99 }.gain_over(worse) == :less_driving
}
