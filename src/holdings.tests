import ./job { PieceId }

fn summary(number: Size) -> Item { :summary(PieceId(number)) }

test "a peak that's over within its tick is remembered, and an equal one doesn't replace it" {
  var holdings = Holdings()
  holdings.hold(3, summary(0), 30)
  holdings.hold(5, summary(1), 20)
  holdings.free(summary(0))
  holdings.hold(5, summary(2), 30)
  holdings.lose_all()
  holdings.hold(9, summary(3), 50)
  expect holdings.peak_tick == 5
  expect holdings.at_peak == Map.of_pairs([(summary(0), 30), (summary(1), 20)])
}

test "a new peak has nothing that was freed, or lost in a crash" {
  var holdings = Holdings()
  holdings.hold(1, summary(0), 30)
  holdings.lose_all()
  holdings.hold(2, summary(1), 10)
  holdings.hold(2, summary(2), 10)
  holdings.free(summary(1))
  holdings.hold(4, summary(3), 21)
  expect holdings.peak_tick == 4
  expect holdings.at_peak == Map.of_pairs([(summary(2), 10), (summary(3), 21)])
}
