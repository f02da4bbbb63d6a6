// How an urgent headline that keeps being reworded shares the strip, in both kinds of ticker.

import ticker { Headline, HeadlineId, Priority, Settings, Ticker }
import ./fixtures { sample_font }
import ./studio { Studio }

test "a vote count that's reworded every 2 seconds lets the warning and the stories come round" {
  set_time_limit(120s)
  var ticker = Ticker.sliding(sample_font(), Settings { width: 1920, speed: 4 })
  var others = List.filled_by(10, i => ticker.add(Headline { text: "Story {i}", priority: :high }))
  others.push(ticker.add(Headline { text: "Tornado warning", priority: :urgent }))
  count = ticker.add(Headline { text: "Okafor leads by 0 votes in the race", priority: :urgent })

  var begun = List<HeadlineId>()
  for frame in 0..3600 * 60 {
    if frame % 120 == 0 {
      text = "Okafor leads by {frame} votes in the race"
      ticker.correct(count, Headline { text, priority: :urgent })
    }

    for entry in ticker.next_frame(Moment.epoch() + 1s * frame / 60) {
      if entry.event is :began { begun.push(entry.id) }
    }
  }

  // A round of all the others, with the count after each, takes less than a minute of the hour.
  for id in others + [count] { expect begun.count(each => each == id) >= 60 }
}

// Plays that many trips, and rewords some headlines after each.
fn Studio.play_rewording(edit self, count: Size, names: Str) -> Text {
  List
    .filled_by(count, _ => {
      name = @play_trips(1)
      @reword_each(names)
      name
    })
    .join("")
}

test "one correction goes straight on, and after that a follow-up gets every other turn" {
  var studio = Studio.slow("ABCU")
  expect studio.play_rewording(9, "U") == "UUAUBUCUA"
}

test "two follow-ups share every other turn" {
  var studio = Studio.slow("ABUV")
  expect studio.play_rewording(10, "UV") == "UVUAVBUAVB"
}

test "a new urgent headline passes a follow-up that has to wait" {
  var studio = Studio.slow("AUV")
  expect studio.play_trips(2) == "UV"
  studio.reword_each("UV")
  expect studio.play_trips(1) == "U"
  studio.add('W')
  expect studio.play_trips(3) == "WVA"
}

test "a headline that's made urgent after an ordinary trip is no follow-up" {
  var studio = Studio.slow("AB")
  expect studio.play_trips(2) == "AB"
  studio.add('U')
  expect studio.play_rewording(2, "U") == "UU"
  studio.correct('B', priority: :urgent)
  expect studio.play_trips(3) == "BUA"
}

test "a headline that's demoted and made urgent again between trips is still a follow-up" {
  var studio = Studio.slow("ABU")
  expect studio.play_rewording(1, "U") + studio.play_trips(1) == "UU"
  studio.correct('U', priority: :normal)
  studio.correct('U', priority: :urgent)
  expect studio.play_trips(3) == "AUB"
}

test "follow-ups run end to end when there's nothing else" {
  var studio = Studio.slow("AUV")
  expect studio.play_trips(2) == "UV"
  studio.reword_each("UV")
  expect studio.play_trips(1) == "U"
  studio.ticker.withdraw(studio.ids['A'])
  studio.reword('U')
  for name in ["V", "U", "V"] { expect studio.play_rewording(1, name) == name }
}

test "follow-ups are kept apart within one frame" {
  var studio = Studio("AUV", boundaries_a_frame: 3)
  expect studio.play_trips(3) == "UVA"
  studio.reword_each("UV")
  expect studio.play_trips(3) == "UAV"
}

test "an urgent headline's ordinary repeat is no follow-up, but it's an urgent trip" {
  var studio = Studio.slow("AUV")
  expect studio.play_trips(4) == "UVAU"
  studio.reword_each("UV")
  expect studio.play_trips(3) == "UAV"
}

test "a headline that has aired since it was demoted is no follow-up" {
  var studio = Studio.slow("UV")
  expect studio.play_trips(2) == "UV"
  studio.correct('U', priority: :normal)
  expect studio.play_trips(1) == "U"
  studio.add('A')
  studio.reword_each("VU")
  expect studio.play_trips(3) == "VUA"
}

test "withdrawing a follow-up that has begun doesn't let another follow it" {
  var studio = Studio.slow("AUV")
  expect studio.play_trips(2) == "UV"
  studio.reword_each("UV")
  expect studio.play_trips(1) == "U"
  studio.ticker.withdraw(studio.ids['U'])
  expect studio.play_trips(2) == "AV"
}

test "a follow-up with two ahead of it can wait for five headlines" {
  var studio = Studio.slow("ABCWUV")
  expect studio.play_trips(3) == "WUV"
  studio.reword('V')
  expect studio.play_trips(1) == "V"
  studio.reword_each("WUV")
  expect studio.play_trips(6) == "AWBUCV"
}

type Six = Int where 0 <= it < 6
data Correction { target: Six, priority: Priority, is_reworded: Bool }

// The editors make a round of corrections after each beginning, and go through the rounds again and
// again. While a headline waits, each of the others can have an ordinary trip and one on being made
// urgent, and there can be a follow-up before, between and after those.
test "no corrections to other headlines keep one off the air" (
  last: Six,
  rounds: List<List<Correction>>,
) {
  names = "UAVBWC".char_list()[..last + 1]
  var studio = Studio.slow("UAVBWC"[..last + 1]), waits = List.filled(names.size, 0)
  for turn in 0..60 {
    begun = studio.play_trips(1)
    for i, name in names {
      waits[i] = if begun == "{name}" { 0 } else { waits[i] + 1 }
    }

    expect waits.all(wait => wait <= 4 * (names.size - 1) + 1)

    if rounds.is_empty() { continue }
    for correction in rounds[turn % rounds.size] {
      i = correction.target % names.size
      if correction.is_reworded {
        studio.reword(names[i], priority: correction.priority)
      } else {
        studio.correct(names[i], priority: correction.priority)
      }

      waits[i] = 0
    }
  }
}
