import ../helpers { expect_accepted, state_after }

// What one revision does. A batch may insert a point and remove it again, which changes nothing.
type AxisEdit = moves_point | moves_and_restores | changes_cells | moves_other_tables_point

fn grid_at(temperature: Int) -> Grid { words.read_grid("{temperature}", "0", "0") }

fn move_point(name: Str, from: Int, to: Int) -> Text {
  "INSERT {name} temperature {to} ; REMOVE {name} temperature {from}"
}

test "a table's past axes are kept for just 1,000 changes to them, whatever else happens" {
  pattern = [each(AxisEdit.all), :moves_point, each(AxisEdit.all)]
  var state = state_after(["BATCH CREATE fan 0 0 0 ; CREATE fan-2 0 0 0"]), fan = 0, pump = 0

  // The fan's only temperature at each revision, which counts the changes to its axes.
  var seen: List<(Revision, Int)> = [(1, 0)]
  while fan < 1_005 {
    for change in pattern {
      steps = match change {
        :moves_point => move_point("fan", fan, fan + 1)
        :moves_and_restores => "{move_point("fan", fan, -1)} ; {move_point("fan", -1, fan)}"
        :changes_cells => "RAISE fan {state.revision} 0 0 1"
        :moves_other_tables_point => move_point("fan-2", pump, pump + 1)
      }

      expect_accepted(edit state, "BATCH {steps}")
      if change is :moves_point { fan += 1 }
      if change is :moves_other_tables_point { pump += 1 }
      seen.push((state.revision, fan))
    }
  }

  expect state.past_axes.count_under("fan") == 1_001
  state.begin_revision()
  for (revision, temperature) in seen {
    expect state.axes_at("fan", revision)
      == if fan - temperature <= 1_000 { some(grid_at(temperature).axes) } else { none }
  }
}

test "data that was saved with more past axes than that loses a few at each edit" {
  var state = state_after(["CREATE fan 0 0 0"])
  for temperature in 1..=1_020 {
    state.begin_revision()
    state.replace_grid("fan", grid_at(temperature))
    state.record(Change { author: "ann", fact: "moved" })
  }

  for left in [1_005, 1_001, 1_001] {
    expect_accepted(edit state, "RAISE fan 1021 0 0 1")
    expect state.past_axes.count_under("fan") == left
  }

  expect state.axes_at("fan", 20) is none and state.axes_at("fan", 21) == grid_at(20).axes
}
