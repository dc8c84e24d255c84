import ./games { continued, lost_siege, stalled_siege }

test "it steps a turn at a time, and stops at the ends" {
  var review = LookBack.new(lost_siege(2), :condiments), visited = List<Game>()
  expect review.shown() == lost_siege(2) and review.next_turn() is none
  for is_back in [false, true, true, true, false, false] {
    if is_back { review.step_back() } else { review.step_forward() }
    visited.push(review.shown())
  }

  expect visited == [2, 1, 0, 0, 1, 2].map(turns => lost_siege(turns))
}

test "it jumps to the start, and to now" {
  var review = LookBack.new(lost_siege(), :condiments)
  review.go_to_start()
  expect review.shown() == Game.new() and review.next_turn() == lost_siege().turns[0]
  review.go_to_now()
  expect review.shown() == lost_siege() and review.remark is none
}

test "it finds the player's earlier remarks, nearest first, and then stays" {
  var review = LookBack.new(lost_siege(), :condiments)
  for played in [10, 8, 6] {
    review.go_to_earlier_remark()
    expect review.played == played and not review.found_nothing
  }

  review.go_to_earlier_remark()
  expect review.played == 6 and review.found_nothing and review.remark is some(:slip(3, _))
  review.step_forward()
  expect not review.found_nothing and review.remark is some(:their_win(_))
}

test "a remark goes by the repetitions up to its own turn" {
  var review = LookBack.new(continued(stalled_siege(), ["E4-E3"]), :condiments)
  review.step_back()
  expect review.remark is none
  review.go_to_earlier_remark()
  review.go_to_earlier_remark()
  expect review.played == 10 and review.shown().position == stalled_siege().position
  expect review.remark == :nothing_safe
}
