import system { FakeStdout }

test "the flood cuts in, the vote is corrected on its next trip, and two headlines never air" {
  set_time_limit(120s)
  var stdout = FakeStdout.new()
  snapshots = with Console = edit stdout { broadcast(seconds: 8) }
  expect snapshots.size == 8

  output = stdout.out.utf8_lossy()
  expect output.lines().filter(line => line.contains("began")) == [
    "frame 0: began • Council passes budget, 5–4",
    "frame 99: began • Café Olé reopens on Main Street",
    "frame 214: began BREAKING: Flooding closes Route 9",
    "frame 334: began • Tonight: clear, low of 28°",
    "frame 427: began • Council passes budget, 6–3",
  ]
}

test "the result waits for its embargo, and the flood comes round as it falls due" {
  set_time_limit(120s)
  var stdout = FakeStdout.new()
  _ = with Console = edit stdout { broadcast(seconds: 15) }

  output = stdout.out.utf8_lossy()
  expect output.lines().filter(line => line.contains("began"))[5..] == [
    "frame 526: began BREAKING: Flooding closes Route 9",
    "frame 646: began • Okafor wins mayor’s race",
    "frame 740: began • Café Olé reopens on Main Street",
    "frame 856: began BREAKING: Flooding closes Route 9",
  ]
}

test "the cue puts the reworded result on next, and the repeats then carry on" {
  set_time_limit(120s)
  var stdout = FakeStdout.new()
  _ = with Console = edit stdout { broadcast(seconds: 19) }

  output = stdout.out.utf8_lossy()
  expect output.lines().filter(line => line.contains("began"))[9..] == [
    "frame 976: began • Okafor wins by 312 votes",
    "frame 1070: began • Tonight: clear, low of 28°",
  ]
}
