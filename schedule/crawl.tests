import ../picture/samples { noisy_glyph }

const noon = Moment.epoch() + 12h

// Each letter is five pixels wide.
const sample_font = Font(1, "abu".char_list().map(char => noisy_glyph(char, 5, 1)))

// Runs some frames, and lists where each headline is in each of them.
fn Crawl.frames(edit self, edit queue: Queue, count: Size, now: Moment = noon) -> List<Text> {
  List.filled_by(count, _ => {
    _ = @advance(edit queue, sample_font, now)
    @airings.map(airing => "{airing.headline.text}{airing.left}").join(" ")
  })
}

test "headlines enter at the right, a gap apart, and leave at the left" {
  var crawl = Crawl(width: 10, speed: 3, gap: 2), queue = Queue()
  for text in ["a", "b"] { queue.add(Headline { text }) }
  expect crawl.frames(edit queue, 5) == ["a7", "a4", "a1 b8", "a-2 b5", "b2 a9"]
}

test "a headline enters at the right edge after a quiet spell" {
  var crawl = Crawl(width: 10, speed: 3, gap: 2), queue = Queue()
  expect crawl.frames(edit queue, 2) == ["", ""]
  queue.add(Headline { text: "a" })
  expect crawl.frames(edit queue, 1) == ["a7"]
}

test "several headlines can begin in one frame" {
  var crawl = Crawl(width: 12, speed: 12, gap: 0), queue = Queue()
  for text in ["a", "b"] { queue.add(Headline { text }) }
  expect crawl.frames(edit queue, 2) == ["a0 b5 a10", "a-2 b3 a8"]
}

test "an urgent headline takes a boundary that's one frame away" {
  var crawl = Crawl(width: 10, speed: 3, gap: 1), queue = Queue()
  for text in ["a", "b"] { queue.add(Headline { text, priority: :high }) }
  expect crawl.frames(edit queue, 2) == ["a7", "a4"]
  queue.add(Headline { text: "u", priority: :urgent })
  expect crawl.frames(edit queue, 3) == ["a1 u7", "a-2 u4", "u1 b7"]
}

test "an expired or withdrawn headline finishes if it has begun, and otherwise never does" {
  var crawl = Crawl(width: 10, speed: 3, gap: 2), queue = Queue()
  ids = ["a", "b"].map(text => queue.add(Headline { text, priority: :urgent, expires: noon + 1s }))

  expect crawl.frames(edit queue, 2) == ["a7", "a4"]

  is_withdrawn = each(true, false)
  if is_withdrawn { expect ids.all(id => queue.withdraw(id)) }
  now = if is_withdrawn { noon } else { noon + 1s }
  expect crawl.frames(edit queue, 4, now) == ["a1", "a-2", "", ""]
}
