// A newsroom's edits on election night. They're the same on every run.

import random
import ticker { Headline, HeadlineId, Priority, Ticker }

pub const frame_rate = 60

const race_count = 600
const story_count = 1400
const burst_size = 500

const offices: List<Text> = ["Mayor", "Sheriff", "State Senate", "School Board", "County Assessor"]
const names: List<Text> = ["Whitfield", "Okafor", "Peña", "Nguyen", "Lindqvist", "Baker", "Murphy"]
const places: List<Text> = ["Maple County", "Lincoln", "Bay City", "Fairview", "North Springfield"]

const stories: List<Text> = [
  "schools are closed Wednesday",
  "library and senior center will open two hours late",
  "polls stay open an extra hour after a judge’s ruling",
  "turnout is the highest in 20 years, and the clerk expects to count past midnight",
  "bridge is closed to trucks",
  "voters reject a $42 million bond for roads, parks and a new fire station",
]

data Story { id: HeadlineId, expires: Moment? }

pub type Desk {
  rng: random.Rng,
  races: List<HeadlineId> = [],
  // When the results come off the air.
  morning: Moment,
  // The closings and stories, some of which may have expired.
  stories: List<Story> = [],
  next_race: Size = 0,
}

// Fills the ticker's queue.
pub fn Desk.open(edit ticker: Ticker, now: Moment) -> Desk {
  var desk = Desk { rng: random.new(2026), morning: now + 10h }
  for race in 0..race_count { desk.races.push(ticker.add(desk.result(race))) }
  for _ in 0..story_count { desk.add_story(edit ticker, now, desk.routine_priority()) }
  desk
}

// Makes the edits that come just before a frame.
pub fn Desk.work(edit self, edit ticker: Ticker, frame: Size, now: Moment) {
  if frame % (30 * frame_rate) == 0 { @correct_results(edit ticker) }
  if frame % (120 * frame_rate) == 0 { @add_story(edit ticker, now, :urgent) }
  if frame % frame_rate != 0 { return }

  if @rng.below(5) == 0 { @add_story(edit ticker, now, @routine_priority()) }
  if @rng.below(20) == 0 { @withdraw_story(edit ticker) }
}

// How many headlines are in the queue.
pub fn Desk.queued(self, now: Moment) -> Int {
  @races.size + @stories.count(story => not (story.expires is some(end) and end <= now))
}

fn Desk.correct_results(edit self, edit ticker: Ticker) {
  for _ in 0..burst_size {
    ticker.correct(@races[@next_race], @result(@next_race))
    @next_race = (@next_race + 1) % race_count
  }
}

fn Desk.result(edit self, race: Int) -> Headline {
  (place, office) = (places[race % places.size], offices[race / places.size % offices.size])
  (first, second) = (names[race % names.size], names[(race + 3) % names.size])
  (share, counted) = (@rng.between(30, 70), @rng.below(100))
  Headline {
    text: "• {place} {office}: {first} {share}%, {second} {100 - share}%, with {counted}% counted",
    priority: Priority.all[race % 3],
    expires: @morning,
  }
}

fn Desk.add_story(edit self, edit ticker: Ticker, now: Moment, priority: Priority) {
  text = "• {places[@rng.below(places.size)]} {stories[@rng.below(stories.size)]}"
  expires = if @rng.below(8) == 0 { none } else { some(now + 1s * @rng.between(60, 14_400)) }
  @stories.push(Story { id: ticker.add(Headline { text, priority, expires }), expires })
}

// Editors pass over the stories that have already expired.
fn Desk.withdraw_story(edit self, edit ticker: Ticker) {
  while not ticker.withdraw(@stories.swap_remove(@rng.below(@stories.size)).id) {}
}

fn Desk.routine_priority(edit self) -> Priority { Priority.all[@rng.below(3)] }
