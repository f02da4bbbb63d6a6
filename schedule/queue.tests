import ./headline { Priority }

fn Queue.post(edit self, text: Str, priority: Priority = :normal) -> ignorable HeadlineId {
  @add(Headline { text, priority })
}

fn Queue.amend(edit self, id: HeadlineId, text: Str, priority: Priority = :normal) {
  @correct(id, Headline { text, priority })
}

fn Queue.turns(edit self, count: Size) -> Text {
  List.filled_by(count, _ => @take_turn(Moment.epoch())?.headline.text else "-").join(" ")
}

test "new headlines go by priority and then by age, and repeat in turn" {
  var queue = Queue()
  expect queue.turns(1) == "-"
  queue.post("low", :low)
  queue.post("a")
  queue.post("high", :high)
  queue.post("b")
  queue.post("urgent", :urgent)
  expect queue.turns(7) == "urgent high a b low urgent high"

  queue.post("late", :low)
  expect queue.turns(7) == "late a b low urgent high late"
}

test "an ordinary correction keeps its headline's place" {
  var queue = Queue()
  queue.post("a")
  score = queue.post("1-0")
  expect queue.turns(2) == "a 1-0"
  queue.amend(score, "2-0", :high)
  expect queue.turns(3) == "a 2-0 a"
}

test "an urgent correction goes next, behind urgent headlines that were waiting" {
  var queue = Queue()
  id = queue.post("fire", each(Priority.high, :urgent))
  queue.post("a")
  expect queue.turns(1) == "fire"
  queue.post("flood", :urgent)
  queue.amend(id, "fire!", :urgent)
  expect queue.turns(3) == "flood fire! a"
}

test "correcting an urgent headline that's waiting doesn't cost it its place" {
  var queue = Queue()
  id = queue.post("frie", :urgent)
  queue.post("flood", :urgent)
  queue.amend(id, "fire", :urgent)
  expect queue.turns(2) == "fire flood"
}

test "an urgent headline that's sent again unchanged doesn't jump the queue" {
  var queue = Queue()
  id = queue.post("fire", :urgent)
  queue.post("a")
  expect queue.turns(1) == "fire"
  expires = each(none, some(Moment.epoch() + 12h))
  queue.correct(id, Headline { text: "fire", priority: :urgent, expires })
  expect queue.turns(2) == "a fire"
}

test "a repeat that's made urgent and then demoted doesn't go ahead of the others" {
  var queue = Queue()
  queue.post("a", :high)
  id = queue.post("b", :high)
  expect queue.turns(2) == "a b"
  queue.post("new")
  queue.amend(id, "b", :urgent)
  queue.amend(id, "b", :high)
  expect queue.turns(3) == "new a b"
}

test "a new headline that's made urgent and then demoted is as old as it was" {
  var queue = Queue()
  id = queue.post("a")
  queue.post("b")
  queue.post("c")
  queue.amend(id, "a", :urgent)
  queue.amend(id, "a")
  expect queue.turns(3) == "a b c"
}

test "a withdrawn headline gets no turn, and a correction can't bring it back" {
  var queue = Queue()
  id = queue.post("wrong", :urgent)
  expect queue.withdraw(id)
  expect not queue.withdraw(id)
  expect queue.post("a") != id
  expect queue.amend(id, "right") fails NotQueued { .. }
  expect queue.turns(2) == "a a"
}

test "a headline expires at exactly its time" {
  noon = Moment.epoch() + 12h
  var queue = Queue()
  queue.add(Headline { text: "a", expires: noon })
  queue.drop_expired(noon - 1us)
  expect queue.turns(1) == "a"
  queue.drop_expired(noon)
  expect queue.turns(1) == "-"
}

test "a correction can bring a headline's expiry forward, or put it off" {
  noon = Moment.epoch() + 12h
  var queue = Queue()
  ids = ["a", "b", "c", "d"].map(text => queue.add(Headline { text, expires: noon }))
  queue.correct(ids[0], Headline { text: "a", expires: noon + 1h })
  queue.correct(ids[1], Headline { text: "b", expires: noon - 1h })
  queue.correct(ids[2], Headline { text: "c", expires: noon + 1000h })
  for (now, turns) in [(noon - 1h, "a c d"), (noon, "a c a"), (noon + 1h, "c c c")] {
    queue.drop_expired(now)
    expect queue.turns(3) == turns
  }
}

test "a correction keeps the times that it leaves out" {
  noon = Moment.epoch() + 12h
  var queue = Queue()
  story = Headline { text: "a", starts: noon - 1h, expires: noon }
  id = queue.add(story)
  queue.amend(id, "b")
  expect queue.take_turn(noon - 2h) is none
  expect queue.take_turn(noon - 1h)?.headline == Headline { ..story, text: "b" }
  queue.drop_expired(noon)
  expect queue.take_turn(noon) is none
}
