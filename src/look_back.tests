import ./games { continued, lost_siege, stalled_siege }

test "it steps a turn at a time, and stops at the ends" {
  var look_back = LookBack.new(lost_siege(2), :condiments), visited = List<Game>()
  expect look_back.shown() == lost_siege(2) and look_back.next_turn() is none
  for is_back in [false, true, true, true, false, false] {
    if is_back { look_back.step_back() } else { look_back.step_forward() }
    visited.push(look_back.shown())
  }

  expect visited == [2, 1, 0, 0, 1, 2].map(turns => lost_siege(turns))
}

test "it jumps to the start, and to now" {
  var look_back = LookBack.new(lost_siege(), :condiments)
  look_back.go_to_start()
  expect look_back.shown() == Game.new() and look_back.next_turn() == lost_siege().turns[0]
  look_back.go_to_now()
  expect look_back.shown() == lost_siege() and look_back.remark is none
}

test "it finds the player's earlier remarks, nearest first, and then stays" {
  var look_back = LookBack.new(lost_siege(), :condiments)
  for played in [10, 8, 6] {
    look_back.go_to_earlier_remark()
    expect look_back.played == played and not look_back.found_nothing
  }

  look_back.go_to_earlier_remark()
  expect look_back.played == 6 and look_back.found_nothing and look_back.remark is some(:slip(3, _))
  look_back.step_forward()
  expect not look_back.found_nothing and look_back.remark is some(:their_win(_))
}

test "a remark goes by the repetitions up to its own turn" {
  var look_back = LookBack.new(continued(stalled_siege(), ["E4-E3"]), :condiments)
  look_back.step_back()
  expect look_back.remark is none
  look_back.go_to_earlier_remark()
  look_back.go_to_earlier_remark()
  expect look_back.played == 10 and look_back.shown().position == stalled_siege().position
  expect look_back.remark == :nothing_safe
}
