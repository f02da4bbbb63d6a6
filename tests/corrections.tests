// What a correction does to a headline's times, in both kinds of ticker.

import ticker { Headline, NotQueued, Priority, ScheduleError }
import ./studio { Studio, at }

test "a rewording that gives no start time keeps the embargo" {
  var studio = Studio("AB")
  studio.add('E', starts: at(4))
  expect studio.play(1) == "A"
  studio.reword('E')
  expect studio.play(3) == "B A B"
  expect studio.began_at(at(4)) == [Headline { text: "E1", starts: at(4) }]
  studio.now = at(5)
  expect studio.play(1) == "A"
}

test "a start time that has passed lifts an embargo" {
  var studio = Studio("AB")
  studio.add('E', starts: at(4))
  expect studio.play(1) == "A"
  studio.reword('E', starts: at(0))
  expect studio.play(5) == "B E A B E"
}

test "a rewording keeps the expiration time, unless it gives another" {
  (expires, expected) = each((none, "B B B B"), (some(at(3)), "B A B B"))
  var studio = Studio()
  id = studio.ticker.add(Headline { text: "A0", expires: at(2) })
  studio.add('B')
  expect studio.play(1) == "A"
  studio.ticker.correct(id, Headline { text: "A1", expires })
  expect studio.play(4) == expected
}

test "a correction is refused if a time that it gives clashes with the one that it keeps" {
  var studio = Studio()
  story = Headline { text: "E0", starts: at(4), expires: at(6) }
  id = studio.ticker.add(story)
  for clash in [Headline { text: "E1", starts: at(6) }, Headline { text: "E1", expires: at(4) }] {
    expect studio.ticker.correct(id, clash) fails ScheduleError.start_not_before_expiry
  }

  expect studio.play(4) == "- - - -"
  for second in [4, 5] { expect studio.began_at(at(second)) == [story] }
  expect studio.began_at(at(6)).is_empty()
}

test "a clash with a time that's kept is refused before a bad interval" {
  var studio = Studio()
  id = studio.ticker.add(Headline { text: "E0", expires: at(6) })
  bad = Headline { text: "E1", starts: at(6), interval: 0s }
  expect studio.ticker.correct(id, bad) fails ScheduleError.start_not_before_expiry
}

test "a correction can move both times past the old ones" {
  var studio = Studio()
  id = studio.ticker.add(Headline { text: "E0", starts: at(0), expires: at(1) })
  studio.ticker.correct(id, Headline { text: "E1", starts: at(2), expires: at(4) })
  expect studio.play(5) == "- - E E -"
}

test "a correction that leaves out the priority and the interval still replaces them" {
  var studio = Studio()
  story = Headline { text: "E0", priority: :high, starts: at(0), expires: at(9), interval: 5s }
  studio.ticker.correct(studio.ticker.add(story), Headline { text: "E1" })
  expect studio.began_at(at(0)) == [Headline { text: "E1", starts: at(0), expires: at(9) }]
}

test "a held urgent headline that's reworded only goes first if it's given its priority again" {
  (priority, expected) = each((Priority.normal, "B C D U A"), (Priority.urgent, "B U C D A"))
  var studio = Studio("ABCD")
  studio.add('U', starts: at(2))
  expect studio.play(1) == "A"
  studio.reword('U', priority: priority)
  expect studio.play(5) == expected
}

test "a rewording that gives only a start time keeps the expiration time" {
  var studio = Studio()
  id = studio.ticker.add(Headline { text: "A0", expires: at(5) })
  studio.add('B')
  expect studio.play(1) == "A"
  studio.ticker.correct(id, Headline { text: "A1", starts: at(3) })
  expect studio.play(6) == "B B A B B B"
}

test "a withdrawn headline has no times to keep, so only a correction's own can clash" {
  var studio = Studio()
  id = studio.ticker.add(Headline { text: "A0", expires: at(6) })
  studio.ticker.withdraw(id)
  late = Headline { text: "A1", starts: at(7) }
  expect studio.ticker.correct(id, late) fails NotQueued { id }
  expect "{NotQueued { id }}" == "headline 1 has expired or been withdrawn, or was never added"

  clash = Headline { ..late, expires: at(6) }
  expect studio.ticker.correct(id, clash) fails ScheduleError.start_not_before_expiry
  expect "{ScheduleError.start_not_before_expiry}"
    == "the start time is at or after the expiration time"
}
