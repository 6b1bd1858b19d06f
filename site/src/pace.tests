import tasks

// The steps that each of these frames gets. Their gaps are in milliseconds.
fn steps_in(gaps: [F64], each_takes: Duration = 0s) -> List<Int> {
  var pace = Pace(), counts = List<Int>()
  for gap in gaps {
    var steps = 0
    pace.catch_up(gap / 1000.0, () => {
      steps += 1
      _ = tasks.sleep(each_takes)
    })

    counts.push(steps)
  }

  counts
}

test "frames that come a little early or late each get one step, even after a long gap" {
  expect steps_in([16.0, 17.3, 14.0, 19.3, 16.7]) == [1, 1, 1, 1, 1]
  expect steps_in([60_000.0, 16.0, 17.3, 14.0, 19.3]) == [4, 1, 1, 1, 1]
}

test "the moon keeps its speed at 120 frames a second, and at 15" {
  expect steps_in([8.3, 8.4, 8.3, 8.3]) == [0, 1, 0, 1]
  expect steps_in([66.7, 66.6, 66.7]) == [4, 4, 4]
}

test "a frame takes no further step once it has spent a quarter of a second, and owes none after" {
  expect steps_in([67.0], each_takes: 83ms) == [4]
  expect steps_in([67.0, 1.0], each_takes: 125ms) == [2, 0]
}
