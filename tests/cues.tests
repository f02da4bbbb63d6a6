// Headlines that an editor puts on next, in both kinds of ticker.

import ticker { Headline, HeadlineId, LogEntry, NotQueued, Settings, Ticker }
import ./fixtures { sample_font }
import ./studio { Studio, at }

test "a cued headline goes next, whatever its priority" {
  var studio = Studio("ABCDL")
  expect studio.play(1) == "A"
  studio.cue('L')
  expect studio.play(7) == "L B C D A L B"
}

test "a correction keeps the cue, and airs in the usual palette" {
  var studio = Studio("ABCD")
  expect studio.play(3) == "A B C"
  studio.cue('A')
  studio.reword('A')

  (id, headline) = (studio.ids['A'], Headline { text: "A1" })
  expect studio.ticker.next_frame(at(3)).filter(entry => entry.event is :began)
    == [LogEntry { frame: 3, time: at(3), event: :began, id, headline }]
  expect studio.ticker.pictures().color.blue[..2] == [255, 255]

  studio.now = at(4)
  expect studio.play(4) == "D B C A"
}

test "cueing a headline twice gives it one turn" {
  var studio = Studio("ABC")
  expect studio.play(1) == "A"
  for _ in 0..2 { studio.cue('A') }
  expect studio.play(5) == "A B C A B"
}

test "a cue replaces the last one, which doesn't come back" {
  var studio = Studio("ABCD")
  expect studio.play(1) == "A"
  for name in "CD".chars { studio.cue(name) }
  if each(false, true) {
    studio.ticker.withdraw(studio.ids['D'])
    expect studio.play(5) == "B C A B C"
  } else {
    expect studio.play(5) == "D B C A D"
  }
}

test "cueing a headline that isn't queued fails, and leaves the earlier cue" {
  var studio = Studio("ABCD")
  expect studio.play(1) == "A"
  studio.cue('D')
  studio.ticker.withdraw(studio.ids['B'])
  id = each(studio.ids['B'], HeadlineId(99))
  expect studio.ticker.cue(id) fails NotQueued { id }
  expect studio.play(5) == "D C A D C"
}

test "a cue is dropped when its headline expires" {
  var studio = Studio("ABC")
  id = studio.ticker.add(Headline { text: "D0", expires: at(1) })
  expect studio.play(1) == "A"
  if each(false, true) { studio.cue('C') }
  studio.ticker.cue(id)
  expect studio.play(3) == "B C A"
  expect studio.ticker.cue(id) fails NotQueued { id }
}

test "a cued turn is neither a due turn nor an ordinary one" {
  (before, after) = each(("X", "D X A X B X"), ("X X", "D A X B X"))
  var studio = Studio()
  studio.add('X', interval: 1s)
  for name in "ABCD".chars { studio.add(name) }
  expect studio.play(before.words().count()) == before
  studio.cue('D')
  expect studio.play(after.words().count()) == after
}

test "a cued headline has a cued turn even if it was due, or next in line" {
  (before, name, after) = each(("X", 'X', "X X A X"), ("X X", 'A', "A B X"))
  var studio = Studio()
  studio.add('X', interval: 1s)
  for other in "AB".chars { studio.add(other) }
  expect studio.play(before.words().count()) == before
  studio.cue(name)
  expect studio.play(after.words().count()) == after
}

test "an interval counts from the cued trip" {
  var studio = Studio()
  studio.add('A', interval: 4s)
  for name in "BCDEF".chars { studio.add(name) }
  expect studio.play(2) == "A B"
  studio.cue('A')
  expect studio.play(6) == "A C D E A F"
}

test "a cue takes just one of a frame's boundaries" {
  var studio = Studio("ABCDE", boundaries_a_frame: 3)
  studio.cue('E')
  expect studio.play(3) == "EAB CDE ABC"
}

test "an urgent repeat that's cued has the urgent palette" {
  var studio = Studio("UAB")
  expect studio.play(2) == "U A"
  studio.cue('U')
  expect studio.play(1) == "U" and studio.ticker.pictures().color.blue[..2] == [0, 0]
  expect studio.play(3) == "B A U"
}

test "a cue waits for urgent headlines, even one that's added after it" {
  (boundaries, expected) = each((1, "U V C A B U"), (3, "UVC ABU"))
  var studio = Studio("ABCU", boundaries_a_frame: u16(boundaries))
  studio.cue('C')
  studio.add('V')
  expect studio.play(6 / boundaries) == expected
}

test "a cue waits for one follow-up, and takes the turn straight after it" {
  var studio = Studio("UVABC")
  expect studio.play(3) == "U V A"
  studio.reword_each("UV")
  studio.cue('C')
  expect studio.play(4) == "U C V B"
}

test "cueing before every frame can't keep a follow-up off the air" {
  var studio = Studio("UVA")
  expect studio.play(2) == "U V"
  studio.reword_each("UV")
  for name in "U A V A A".words() {
    studio.cue('A')
    expect studio.play(1) == name
  }
}

test "a cued headline keeps its place among the urgent ones, and that trip uses up the cue" {
  var studio = Studio("ABUV")
  studio.cue('V')
  expect studio.play(6) == "U V A B U V"
}

test "a cued follow-up doesn't begin straight after another" {
  var studio = Studio("UAB")
  for name in "U U A U B".words() {
    expect studio.play(1) == name
    studio.reword('U')
    studio.cue('U')
  }
}

test "with nothing but follow-ups, a cue can't keep one of them off the air" {
  var studio = Studio("UV")
  expect studio.play(2) == "U V"
  for name in "U V U V".words() {
    studio.reword_each("UV")
    studio.cue('U')
    expect studio.play(1) == name
  }
}

test "a cued headline that's demoted from the urgent ones still has its cue" {
  var studio = Studio("ABUV")
  studio.cue('V')
  studio.ticker.correct(studio.ids['V'], Headline { text: "V0", priority: :low })
  expect studio.play(4) == "U V A B"
}

test "a cue doesn't lift an embargo, and is kept until the headline can begin" {
  var studio = Studio("ABCD")
  studio.add('L', starts: at(2))
  for name in "DL".chars { studio.cue(name) }
  expect studio.play(6) == "A B L C D A"
}

test "the strip idles if the cued headline is held and there's no other" {
  var studio = Studio()
  studio.add('E', starts: at(2))
  studio.cue('E')
  expect studio.play(3) == "- - E"
}

test "behind 200 school closings, a correction that's cued is the next to begin" {
  set_time_limit(120s)
  var ticker = Ticker.sliding(sample_font(), Settings { width: 1920, speed: 4 })
  polls = ticker.add(Headline { text: "Polls close at 7" })
  for i in 0..200 {
    ticker.add(Headline { text: "School district {i} is closed today" })
  }

  var begun = List<Text>()
  for frame in 0..10 * 60 {
    if frame == 5 * 60 {
      ticker.correct(polls, Headline { text: "Polls close at 8" })
      ticker.cue(polls)
      begun.clear()
    }

    for entry in ticker.next_frame(at(0) + 1s * frame / 60) {
      if entry.event is :began { begun.push(entry.headline.text) }
    }
  }

  expect begun.first() == "Polls close at 8"
}

test "a held headline that's reworded keeps both its embargo and its cue" {
  var studio = Studio("ABCD")
  studio.add('E', starts: at(2))
  expect studio.play(1) == "A"
  studio.cue('E')
  studio.reword('E')
  expect studio.play(5) == "B E C D A"
}
