import ./words

const fan = ("60,80,100", "0,100", "0,40,100/0,20,60")

fn look_up(written: (Str, Str, Str), temperature: Fixed, speed: Fixed) -> Fixed {
  output(words.read_grid(written.0, written.1, written.2), temperature, speed)
}

test "an output is interpolated between cells, and is flat beyond the axes" {
  expect look_up(fan, 80, 100) == 20
  expect look_up(fan, 70, 0) == 20
  expect look_up(fan, 90, 25) == 62.5
  expect look_up(fan, -40, 50) == 0
  expect look_up(fan, 130, 250) == 60
  expect look_up(("5", "5", "7"), 0, 9) == 7
}

test "an output is rounded once, and a tie goes up" {
  expect look_up(("0,2", "0", "0,0.001"), 1, 0) == 0.001
  expect look_up(("0,2", "0", "0,-0.001"), 1, 0) == 0
  expect look_up(("0,2", "0,2", "0,0.001/0,0"), 1, 1) == 0
}

test "the widest axes and the largest cells don't overflow" {
  ends = "-1000000,1000000"
  expect look_up((ends, ends, "1000000,1000000/1000000,1000000"), 0.001, -0.001) == 1_000_000
  expect look_up((ends, ends, "-1000000,1000000/-1000000,1000000"), -123.456, 7) == -123.456
}
