// Headlines that are scheduled by the clock, in both kinds of ticker.

import ticker { Headline, HeadlineId, ScheduleError, Settings, Ticker }
import ./fixtures { sample_font }
import ./studio { Studio, at }

test "a headline is held until its start time" {
  var studio = Studio("AB")
  studio.add('E', starts: at(3))
  studio.add('U', starts: at(5))
  expect studio.play(9) == "A B A E B U A E B"
}

test "a held urgent headline counts as waiting from when it was added" {
  var studio = Studio()
  studio.add('U', starts: at(1))
  studio.add('A')
  expect studio.play(1) == "A"
  studio.add('V')
  expect studio.play(3) == "U V A"
}

test "a headline that has aired is held again by the clock going back, or by a correction" {
  var studio = Studio()
  studio.add('E', starts: at(2))
  expect studio.play(3) == "- - E"
  studio.now = at(1)
  expect studio.play(2) == "- E"
  studio.correct('E', starts: at(9))
  expect studio.play(1) == "-"
  studio.correct('E', starts: at(0))
  expect studio.play(1) == "E"
}

test "a headline starts at exactly its time" {
  var studio = Studio()
  studio.add('E', starts: at(1) + 1us)
  expect studio.play(2) == "- -"
  studio.now = at(1) + 1us
  expect studio.play(1) == "E"
}

test "a held repeat keeps its place in line" {
  var studio = Studio("ABC")
  expect studio.play(3) == "A B C"
  studio.correct('A', starts: at(6))
  expect studio.play(6) == "B C B A C B"
}

test "a held headline can be reworded or withdrawn, and it expires as usual" {
  var studio = Studio()
  for name in "AB".chars { studio.add(name, starts: at(2)) }
  id = studio.ticker.add(Headline { text: "C0", starts: at(2), expires: at(3) })
  studio.reword('A', starts: at(2))
  expect studio.ticker.withdraw(studio.ids['B'])
  expect studio.play(2) == "- -"
  expect studio.ticker.next_frame(at(3)).map(entry => entry.headline.text) == ["A1"]
  expect not studio.ticker.withdraw(id)
}

test "a trip that has begun scrolls through, though its headline is now held" {
  var studio = Studio()
  id = studio.ticker.add(Headline { text: "A123456789" })
  expect studio.play(1) == "A"
  studio.ticker.correct(id, Headline { text: "A123456789", starts: at(9) })
  expect studio.play(1) == "-" and studio.ticker.pictures().alpha == [255, 255, 255, 255]
  expect studio.play(1) == "-" and studio.ticker.pictures().alpha == [255, 255, 0, 0]
}

test "a held headline doesn't come between follow-ups" {
  var studio = Studio("U")
  studio.add('E', starts: at(3))
  for name in ["U", "U", "U", "E", "U"] {
    expect studio.play(1) == name
    studio.reword('U')
  }
}

test "a held follow-up keeps its place among the urgent headlines" {
  var studio = Studio("AU")
  expect studio.play(1) == "U"
  studio.reword('U', starts: at(3))
  expect studio.play(2) == "A A"
  studio.add('V')
  expect studio.play(3) == "U V A"
}

test "a held headline takes none of a frame's boundaries" {
  var studio = Studio("A", boundaries_a_frame: 3)
  studio.add('U', starts: at(1))
  studio.add('E', starts: at(2))
  expect studio.play(3) == "AAA UAU EAU"
}

test "a start time at or after the expiration time is refused, and changes nothing" {
  var studio = Studio("AB")
  late = Headline { text: "E0", starts: each(at(10), at(11)), expires: at(10) }
  expect studio.ticker.add(late) fails ScheduleError.start_not_before_expiry
  expect studio.ticker.correct(studio.ids['A'], late) fails ScheduleError.start_not_before_expiry
  expect studio.play(4) == "A B A B"

  studio.ticker.add(Headline { ..late, starts: at(10) - 1us })
  studio.now = at(10) - 1us
  expect studio.play(2) == "E A"
}

// A search of the queue in each of these frames would take minutes.
test "a strip with 100,000 held headlines idles quickly, even as the earliest keeps changing" {
  set_time_limit(120s)
  count = 100_000
  var studio = Studio()
  ids = List.filled_by(count, i => studio.ticker.add(Headline { text: "A0", starts: at(i) }))
  for i, id in ids {
    if i % 2 == 0 {
      studio.ticker.withdraw(id)
    } else {
      studio.ticker.correct(id, Headline { text: "B0", starts: at(count + i) })
    }

    expect studio.play_frame() == "-"
  }

  expect studio.play(2) == "- B"
}

test "a warning with an interval comes round on time" {
  var studio = Studio("ABCDEF")
  studio.add('W', interval: 3s)
  expect studio.play(12) == "W A B W C D W E F W A B"
}

test "due turns alternate with ordinary ones, and go by priority and then by who fell due first" {
  var studio = Studio()
  for name in "XY".chars { studio.add(name, interval: 1s) }
  for name in "ABC".chars { studio.add(name) }
  expect studio.play(5) == "X X Y X A"
  if each(false, true) {
    studio.ticker.correct(studio.ids['Y'], Headline { text: "Y0", priority: :high, interval: 1s })
    expect studio.play(7) == "Y B Y C Y X Y"
  } else {
    expect studio.play(7) == "Y B X C Y A X"
  }
}

test "a follow-up is never due, and its turn is no ordinary one" {
  (urgent, expected) = each(("UW", "U W U W U A U W U B U W"), ("U", "U U A U B U A"))
  var studio = Studio("AB")
  for name in urgent.chars { studio.add(name, interval: 1s) }
  for name in expected.words() {
    expect studio.play(1) == name
    studio.reword('U', interval: 1s)
  }
}

test "a correction doesn't restart the count, even if it gives the first interval" {
  var studio = Studio("ABCDEF")
  expect studio.play(3) == "A B C"
  studio.reword('A', interval: 4s)
  expect studio.play(1) == "D"
  studio.reword('A', interval: 4s)
  expect studio.play(5) == "A E F B A"
}

test "due turns alternate with ordinary ones within a frame" {
  var studio = Studio(boundaries_a_frame: 3)
  studio.add('W', interval: 1s)
  studio.ticker.add(Headline { text: "X0", priority: :high, interval: 1s })
  for name in "ABCD".chars { studio.add(name) }
  expect studio.play(3) == "WXA WBX CWD"
}

test "an interval of zero or less is refused, and changes nothing" {
  var studio = Studio("AB")
  restless = Headline { text: "E0", interval: each(0s, -1s) }
  expect studio.ticker.add(restless) fails ScheduleError.interval_not_positive
  expect studio.ticker.correct(studio.ids['A'], restless) fails ScheduleError.interval_not_positive
  expect "{ScheduleError.interval_not_positive}" == "the interval is zero or less"
  expect studio.play(4) == "A B A B"
}

test "an edit with several faults is refused for the first" {
  var studio = Studio("A")
  id = studio.ids['A']
  studio.ticker.withdraw(id)
  bad = Headline { text: "", starts: at(1), expires: at(1), interval: 0s }
  expect studio.ticker.correct(id, bad) fails ticker.TextError(:blank)
  expect studio.ticker.correct(id, Headline {
    ..bad,
    text: "A0",
  }) fails ScheduleError.start_not_before_expiry

  expect studio.ticker.correct(id, Headline {
    ..bad,
    text: "A0",
    starts: none,
  }) fails ScheduleError.interval_not_positive
}

test "the longest interval doesn't run out, even as the clock reaches its end" {
  longest = Duration.from_seconds(Int.max_value())
  var studio = Studio()
  for name in "ABC".chars {
    studio.add(name, interval: if each(true, name == 'A') { some(longest) } else { none })
  }

  studio.now = each(at(0), at(0) + longest - 1s)
  expect studio.play(6) == "A B C A B C"
}

test "a headline is due at exactly its interval, and not once the clock has gone back" {
  var studio = Studio()
  studio.add('A', interval: 2s)
  for name in "BCDE".chars { studio.add(name) }
  expect studio.play(1) == "A"
  studio.now = at(2) - 1us
  expect studio.play(1) == "B"
  studio.now = at(-5)
  expect studio.play(1) == "C"
  studio.now = at(2)
  expect studio.play(1) == "A"
}

test "of two that fell due together, the one that viewers saw first goes first" {
  (x_time, y_time) = each((0, 1), (1, 0))
  var studio = Studio()
  studio.add('X', interval: 1s * (5 - x_time))
  studio.add('Y', interval: 1s * (5 - y_time))
  for name in "AB".chars { studio.add(name) }
  for (second, names) in [(x_time, "X"), (y_time, "Y"), (5, "X"), (5, "A"), (5, "Y")] {
    studio.now = at(second)
    expect studio.play(1) == names
  }
}

test "a held headline isn't due, but its interval runs meanwhile" {
  var studio = Studio("XYABCDE")
  expect studio.play(2) == "X Y"
  studio.correct('X', starts: at(5), interval: 1s)
  expect studio.play(3) == "A B C"
  studio.correct('Y', interval: 3s)
  expect studio.play(3) == "X D Y"
}

test "idling is no ordinary turn, and nor is a withdrawal" {
  var studio = Studio()
  for name in "XY".chars { studio.add(name, interval: 1s) }
  expect studio.play(4) == "X X Y X"
  studio.ticker.withdraw(studio.ids['X'])
  studio.correct('Y', starts: at(5), interval: 1s)
  studio.add('A', starts: at(5))
  expect studio.play(3) == "- A Y"
}

test "an urgent headline's due turn is an urgent trip, in the urgent palette" {
  var studio = Studio("ABC")
  studio.add('W', interval: 2s)
  expect studio.play(3) == "W A W"
  expect studio.ticker.pictures().color.blue[..2] == [0, 0]
  studio.reword('W', interval: 2s)
  expect studio.play(1) == "W"
  studio.reword('W', interval: 2s)
  expect studio.play(2) == "B W"
}

test "changing only the times of an urgent headline that has aired isn't news" {
  var studio = Studio("UAB")
  expect studio.play(1) == "U"
  studio.correct('U', starts: at(1), interval: 1h)
  expect studio.play(3) == "A B U"
}

test "behind 200 school closings, a warning comes round within two closings of its interval" {
  set_time_limit(120s)
  var ticker = Ticker.sliding(sample_font(), Settings { width: 1920, speed: 4 })
  for i in 0..200 {
    ticker.add(Headline { text: "School district {i} is closed today" })
  }

  warning = ticker.add(Headline { text: "Tornado warning", priority: :urgent, interval: 30s })

  var latest = at(0), begun = Set<HeadlineId>()
  for frame in 0..1200 * 60 {
    now = at(0) + 1s * frame / 60
    for entry in ticker.next_frame(now) {
      if entry.event is not :began { continue }
      begun.add(entry.id)
      if entry.id == warning { latest = now }
    }

    // A closing takes less than 3 seconds to enter.
    expect now - latest < 36s
  }

  expect begun.size == 201
}

test "a due headline with two ahead of it can wait for five headlines" {
  var studio = Studio("WXYABCDEF")
  expect studio.play(5) == "W X Y A B"
  studio.correct('W', interval: 5s)
  expect studio.play(1) == "W"
  studio.correct('W')
  for name in "XYA".chars { studio.correct(name, interval: 1s) }
  expect studio.play(6) == "C X D Y E A"
}

test "a high headline with a short interval leaves a normal one only its ordinary turns" {
  var studio = Studio()
  studio.ticker.add(Headline { text: "X0", priority: :high, interval: 1s })
  studio.add('Y', interval: 1s)
  for name in "AB".chars { studio.add(name) }
  expect studio.play(10) == "X X Y X A X B X Y X"
}

type Seconds = Int where 1 <= it <= 12
type Rivals = Int where 0 <= it <= 2
type Pick = Int where 0 <= it <= 6

// Up to three normal headlines have intervals, and so does a low one, which can't delay them. The
// urgent one is reworded in any pattern, and its turns as a waiting headline aren't counted. Nor
// are cued turns, which any normal headline may have.
test "with n rivals, a due headline waits for at most 2n + 1 turns that aren't urgent or cued" (
  intervals: [Seconds; 4],
  rivals: Rivals,
  rewordings: List<Bool>,
  cues: List<Pick?>,
) {
  names = "XYF".char_list()[..rivals + 1]
  var studio = Studio("UABCD")
  for i, name in names { studio.add(name, interval: 1s * intervals[i]) }
  studio.ticker.add(Headline { text: "E0", priority: :low, interval: 1s * intervals[3] })

  var due_from = Map<Char, Int>(), waits = List.filled(names.size, 0), is_waiting = true
  var cued: Char? = none
  has_cues = each(false, true) and not cues.is_empty()
  for second in 0..80 {
    if has_cues and cues[second % cues.size] is some(pick) {
      cued = ("ABCD".char_list() + names).get(pick) else cued
      if cued is some(name) { studio.cue(name) }
    }

    begun = Char(studio.play_frame()[0])
    is_urgent_turn = begun == 'U' and is_waiting
    if is_urgent_turn { is_waiting = false }
    is_cued_turn = cued == begun
    if is_cued_turn { cued = none }
    for i, name in names {
      if begun == name {
        due_from[name] = second + intervals[i]
        waits[i] = 0
      } else if due_from.get(name) is some(due)
          and due <= second
          and not (is_urgent_turn or is_cued_turn) {
        waits[i] += 1
      }
    }

    expect waits.all(wait => wait <= 2 * rivals + 1)

    if not rewordings.is_empty() and rewordings[second % rewordings.size] {
      studio.reword('U')
      is_waiting = true
    }
  }
}

test "a headline with no start time airs at the earliest time that there is" {
  var studio = Studio("A")
  studio.add('E', starts: at(0))
  studio.now = at(0) - Duration.from_seconds(Int.max_value())
  expect studio.play(2) == "A A"
}
