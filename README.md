# ticker
A Stet package that renders a scrolling news ticker. You give it a font of four bits a pixel, and add, correct, cue and withdraw headlines as it runs. For each frame, it gives you a color picture, a matching transparency picture and a log of what aired. It reads no clock and no files.

## Using it
Add this folder to your project with `stet add DIR news/ticker`, and copy fonts/sans-48.tkf beside this program.

```stet
import news/ticker { Font, Headline, Settings, Ticker }

const font_file: [u8] = embed "sans-48.tkf"

fn main() {
  start = Clock.now()
  var ticker = Ticker.sliding(Font.decode(font_file), Settings { width: 1920, speed: 4 })
  ticker.add(Headline { text: "Polls close at 8", expires: start + 2s })
  ticker.add(Headline { text: "Flooding closes Route 9", priority: :urgent, interval: 30s })
  ticker.add(Headline { text: "Okafor wins", starts: start + 5s })

  for frame in 0..600 {
    for entry in ticker.next_frame(start + 1s * frame / 60) {
      Console.print("frame {entry.frame}: {entry.event} {entry.headline.text}")
    }

    // Send ticker.pictures().color and ticker.pictures().alpha to the mixer here.
  }
}
```

| Call | What it does |
|-|-|
| `add(headline)` | Queues a headline and returns its id. It fails with a `TextError` if the text is longer than the limit (`:too_long(limit)`, which comes before any other error), is blank, or has a character that the font lacks. It fails with a `ScheduleError` if the start time is at or after the expiration time (`:start_not_before_expiry`), or the interval is zero or less (`:interval_not_positive`). |
| `correct(id, headline)` | Replaces the text, priority and interval, and any start time or expiration time that's given, from the headline's next trip on. It fails as `add` would for the headline that results, and with `NotQueued` if the headline has been withdrawn, or a frame has seen it expire. |
| `cue(id)` | Puts a headline on next, once, behind any urgent ones that are owed a boundary. It fails with `NotQueued`, as a correction does, and then leaves any earlier cue in place. |
| `withdraw(id)` | Stops a headline from beginning again. It returns false if it was already gone. |
| `next_frame(now)` | Paints the next frame, and returns a log entry for each headline that ended or began in it. `now` is when the frame will air, and decides what has expired, is held or is due. |
| `pictures()` | Borrows the latest frame's pictures, until the ticker next changes. |

**An id belongs to the ticker that gave it.** Another ticker can't tell it from one of its own, and may correct, cue or withdraw an unrelated headline. So keep separate ids for a standby ticker, or one that you make again with new settings.

**Order.** Headlines that haven't aired go first, by priority (`:urgent`, `:high`, `:normal`, `:low`) and then by age. After that they repeat in turn, until they expire or are withdrawn. A correction keeps a headline's place, unless it makes the headline urgent or rewords an urgent one that has aired. Then it joins the urgent headlines that are waiting, and if it's demoted before it begins, it has its old place back. A headline that has begun always scrolls through.

**A headline can expire without ever airing,** if its turn doesn't come in time. The log only says what aired, so it then has no entry for that headline.

**Follow-ups.** A headline is a *follow-up* while it waits among the urgent ones, if its latest trip was urgent too, even as a repeat and even if it has since been demoted and made urgent again. After a follow-up begins, the next headline is chosen as if there were no follow-ups in the queue, unless there's nothing else. Those that are passed over keep their places, and air in their latest wording. So one correction to breaking news goes straight on, but a vote count that keeps changing gets every other turn. A headline that's withdrawn and added again is a new one, and isn't held back.

**How long a follow-up can wait.** Only the urgent headlines that were already waiting can go before it, and one other headline straight after each follow-up. So with n urgent headlines ahead of it, it waits for the one that's entering the screen and at most 2n + 1 more, which is just one if none is ahead. Each takes its width and a gap, divided by the speed, in frames: about 4 seconds for 900 pixels, at speed 4 and 60 frames a second.

**Start times.** A headline is *held* in any frame whose time is before its `starts`, even if it has aired or the clock has gone back. The next headline is chosen as if the held ones weren't in the queue, and if all are held, the strip idles. A held headline keeps its places in line, so an urgent one counts as waiting from when it was added or made urgent. It can be corrected or withdrawn, and expires as usual. All that this page promises about a headline's turn applies while it isn't held.

**A correction keeps the times that it leaves out.** So fixing a typo with `Headline { text }` keeps the story's start time and expiration time. To lift an embargo, give a start time that has passed. An expiration time can be put off as far as you like, but not removed.

**Warning: a correction always replaces the priority and the interval.** `Headline { text }` makes an urgent story normal, and drops its interval. Give both again, as in `Headline { text, priority: story.priority, interval: story.interval }`.

**Intervals.** A headline is *due* once a frame's time is at least its `interval` after that of the frame in which its latest trip began. A correction doesn't restart that count, even if it gives the first interval. One that hasn't aired, is held or is waiting among the urgent headlines is never due. Each boundary goes to the first of these that applies.
1. An *urgent turn*, for a waiting urgent headline, with the rule for follow-ups.
2. A *cued turn*, for the cued headline, unless it's waiting among the urgent ones.
3. A *due turn*, for the due headline of highest priority, then the one that fell due earliest, then the one whose latest trip began first. This is skipped if there has been no ordinary turn since the last due turn.
4. An *ordinary turn*, for a headline that hasn't aired, or else the next repeat. Intervals play no part here, so a headline may air before it's due.
5. A follow-up that was passed over, which is an urgent turn too.

After a due turn, the headline goes to the back of the repeats. For an urgent one, that was an urgent trip.

**Cues.** To get a correction on the air without dressing it as breaking news, call `correct(id, headline)` and `cue(id)`. The *cued* headline begins at the next boundary, whatever its priority or its place in line, and whether or not it has aired. The trip is like any other: it has the palette of the headline's own priority, the headline then goes to the back of the repeats, and its interval counts from that trip. A cued turn is neither due nor ordinary, so an ordinary turn that was owed is still owed after it.

There's one cue at a time. Cueing another headline replaces it for good, and cueing the same one again changes nothing. A correction keeps the cue. It's used up when its headline begins, and dropped if the headline is withdrawn or expires.

**When a cue has to wait.** A cue never lifts an embargo or takes an urgent headline's turn. In these cases it's kept until its headline begins.
- Waiting urgent headlines go first, even those that are added after the cue. But a cued headline can take the turn straight after a follow-up, ahead of the other follow-ups.
- A headline that's itself waiting among the urgent ones keeps its place there, so cueing a follow-up doesn't bring it on sooner.
- A held headline waits for its start time, and the others carry on meanwhile.

**How late a due headline can be.** An interval is no deadline. Say that n other headlines of the same priority have intervals, none of higher priority has one, and the clock doesn't go back. Then a headline that falls due waits for the one that's entering the screen, for any urgent or cued turns, and for at most 2n + 1 more headlines. So a lone warning with an interval is at most two headlines late, or about 8 seconds at 900 pixels each, plus the urgent and cued turns. Those have no limit, since new urgent headlines always go first, a follow-up can take every other turn, and editors can keep cueing. Nor is there a limit if headlines of higher priority have intervals, since they can take every due turn. The headline then only has its ordinary turns.

**Pictures.** `color.red`, `color.green`, `color.blue` and `alpha` each have a byte for each pixel, at `y * width + x`. Alpha is 0 for clear and 255 for opaque. The strip is as tall as the font.

**Two kinds of ticker.** `Ticker.sliding(font, settings)` is the faster, and only lends its pictures. `Ticker(font, settings)` gives the same pictures and log, and also has each frame in the field `strip`, whose planes are Lists that you can keep with `saved = ticker.strip`. A sliding ticker's `strip` is empty.

**Settings.** `width`, `speed` and the `gap` between headlines are in pixels, up to 65,535. `palette` and `urgent_palette` give each of the font's 16 levels a color and an alpha, and default to white and yellow letters on a clear strip. Make one with `Palette.blend(background, ink)`, or fill in its tables for an outlined font or for Y′CbCr. If your mixer expects a shaped RGB fill, give both palettes, each with `.premultiplied()`. There a default one would show as a solid bar.

**The longest headline.** A headline may have 500 characters, unless you give another `longest_headline` in the settings. Every code point counts as one, even if it draws nothing, and an urgent headline has the same limit. Nothing cuts a headline short once it has begun, so the limit decides how long one can hold up breaking news. In the sample font, at speed 4 and 60 frames a second, 500 characters hold the strip for about half a minute, or a minute if they're all `W`.

A Ticker is a plain value with one owner, so have the task that makes the frames apply the editors' changes between them.

## Demo
    stet build demo/main.stet -o tmp/demo && tmp/demo

This plays 20 seconds with a correction, a withdrawal, an expiry, an embargoed story, breaking news that has an interval, and a reworded result that's cued. It prints the log, and saves both feeds and their mix as pictures in ticker-demo/.

## Fonts
fonts/sans-48.tkf is 48 pixels tall, and has ASCII, `‘’“”–—…•€`, and everything from U+00A0 (the no-break space) to U+00FF (`ÿ`).

It also has six characters that turn up unseen in pasted text, and so does every font that the packer makes, whatever its source has for them. The narrow spaces U+2009 and U+202F are the same as the font's ordinary space. U+00AD (the soft hyphen), U+200B, U+2060 and U+FEFF draw nothing and take no room. A font that you make another way has just the glyphs that you give it.

To pack a font of your own, with 30-pixel letters in a 48-pixel strip, you need FreeType:

    mkdir -p tmp && cc fonts/pack_font.c $(pkg-config --cflags --libs freetype2) -o tmp/pack_font
    tmp/pack_font YourFont.ttf 30 48 'é•°' > your-font.tkf

The packer takes outline fonts and bitmap fonts, such as BDF or OpenType with only bitmaps. It draws a letter from its outline, or from its bitmap if the outline is missing or empty. It refuses a font that has only bitmaps of other sizes for a letter, or that draws nothing at all.

The font's encoding has to be Unicode (ISO 10646), ISO 8859-1 or ASCII (ISO646.1991-IRV). A BDF font that names no encoding is read as Unicode. One in any other, such as ISO 8859-2 or KOI8-R, is refused, so convert it to Unicode first.

You can also call `Font(height, glyphs)`, or write the file yourself. Its numbers are little-endian.

| Part | Contents |
|-|-|
| Header | `TKF4`, the height (u16), and the number of glyphs (u32) |
| Each glyph | Its code point (u32), width (u16), left bearing (i16) and advance (u16), and then its rows from the top |
| Each row | `(width + 1) / 2` bytes, with the left pixel in the high half of each |

Text runs from left to right, with one glyph for each code point. There's no kerning or shaping.

Use only fonts that you trust. A ticker's memory grows with the font's height times the spread of its bearings, so two extreme glyphs in a file of 131 KB can take 2 GB.

## Speed
Each letter is joined to a packed tape once, as it comes on screen, by vector shifts (picture/tape.stet). A frame is the last one moved to the left, with its right edge expanded from the tape by one shuffle for each plane (picture/strip.stet). Rows that are all background are left alone. Moving the rest takes nearly all of a plain `Ticker`'s time, and a sliding one just starts its frame a few bytes further on (picture/reel.stet).

These times are for one Xeon core with AVX2. At 60 frames a second, a frame lasts 16,667 µs.

bench/election_night.stet plays four hours (864,000 frames), with 2,000 headlines and 500 corrections every 30 seconds. The whole program peaks at 3 MB, of which the larger pictures are 1.5 MB.

| Strip | `Ticker.sliding` | `Ticker` | Reading every byte adds |
|-|-:|-:|-:|
| 1,920 by 48, at 3 pixels a frame | 0.13 s | 3.8 s | 4 s |
| 3,840 by 96, at 8 pixels a frame | 0.30 s | 15 s | 16 s |

bench/main.stet tries other sizes, with a `Ticker` that's 48 pixels tall.

| Case | A frame takes |
|-|-:|
| Idle, with no headlines or 100,000 held ones | 0.04 µs |
| 16 wide | 0.2 µs |
| 1,920 wide, with 100 headlines | 6 µs |
| 3,840 wide | 12 µs |
| 1,920 wide, with a whole new screen each frame | 20 µs |
| 65,535 wide, with a whole new screen each frame | 1,600 µs |

An edit finds its headline in a hash table, and keeps track of the earliest start time (schedule/starts.stet), so an idle frame never searches for one. A frame in which a headline begins or is due to expire looks through the whole queue, which takes about 500 µs for 100,000 headlines, or 1 ms if they have start times and intervals. A headline is measured as it begins, which takes 2 to 3 ms for one of 1 MB.

## What's proved
These hold for both kinds of ticker, with any font, settings and series of calls. They go by the times that you give `next_frame`, so a wrong clock can still air a story early or make it expire.

A *boundary* is where the next headline can begin: one gap after the last, or the right edge of an idle strip. A *live* headline is one that's queued, isn't held and hasn't expired.

**Pictures**
- From the first frame on, every pixel of both pictures is right. Each letter is where its advances and bearings put it, and where letters overlap, the higher level shows. A pixel's color and alpha come from the same level of the same palette. That's the urgent palette from an urgent headline's first column to its last, and the usual one elsewhere.
- Each frame is the last one moved left by exactly the speed, apart from the columns that have just come on.
- `Font(height, glyphs)` succeeds exactly when the height isn't 0, each glyph has the right number of pixels, and no two are for the same character. The font then has just those glyphs, unchanged.

**On screen**
- A headline enters at the right edge, moves by exactly the speed, and keeps its wording and lettering until it has left.
- Headlines are always at least a gap apart. While any headline is live, one begins at every boundary.
- A frame's log has one entry for each headline that left the screen, then one for each that entered it, and no others. Each has that frame's number and time, and the wording that was drawn.

**What never begins**
- Only a live headline begins. One that's withdrawn, or that a frame has seen expire, never begins again, even if the clock goes back.
- A headline never begins before its start time. Only a correction to that headline which gives an earlier start time can bring that forward.
- A headline never begins at or after its expiration time. Only a correction to that headline which gives a later one can put that off.
- No headline that's longer than the ticker's limit ever begins.
- A frame drops only expired headlines from the queue, and a held one keeps its places in line.

**Whose turn it is**
- Every boundary goes to the headline that the five steps under "Intervals" choose, even when a frame has several boundaries.
- A headline that begins goes to the back of the repeats, and its interval counts from that frame's time.
- There's an ordinary turn between any two due turns.

**Urgent headlines**
- A headline joins the back of the waiting urgent ones when it's added as urgent, made urgent, or reworded while it's urgent. Nothing else adds to them, and one that's already waiting keeps its place.
- They go in the order that they joined, except that follow-ups are passed over straight after a follow-up. Two follow-ups never begin in a row while there's a live headline that isn't one.
- While one waits, and stays live and urgent, only those that were already ahead of it can begin first, once each. If it's a follow-up, so can one other headline straight after each follow-up. With n ahead of it, that's at most 2n + 1 headlines in all.

**Cues**
- A live cued headline begins at the next boundary, except as "When a cue has to wait" says.
- One cue gives at most one cued turn, and only to its own headline. There are no cued turns while nothing is cued.
- A cue lasts exactly until its headline begins or leaves the queue, or another is cued.

**Edits**
- A headline is accepted exactly when it's within the limit on length, the font has all of its characters, one of them has ink, any start time is before any expiration time, and any interval is more than zero. For a correction, that includes the times that it keeps, and its headline has to be in the queue.
- A correction changes a start time or an expiration time only by giving a new one. It always replaces the text, priority and interval.
- A cue is accepted exactly when its headline is in the queue, and changes nothing but which headline is cued.
- An edit changes no headline but its own, and one that's refused changes nothing.
- A correction doesn't change a headline's past: whether it has aired, when its latest trip began, whether that trip was urgent, or how long it has waited for an ordinary turn.

**Staying on the air**
- `next_frame` always ends. It can't panic, and nor can an edit, `pictures` or making a ticker, apart from the first two cases under "What's checked at run time".
- Every index and sum in the library is in range. That leaves out the demo, the benchmarks and the font packer.
- Neither of those covers running out of memory.

The claims are in ticker.stet, and those that span several calls are in proved.stet. Those about turns are in schedule/queue.stet, in the terms of schedule/turns.stet. screen/view.stet defines the right picture, and the proof of that covers the vector shifts, joins and lookups.

## What's only tested
- That each repeat gets its turn in the end, unless editors keep adding or cueing others.
- How late a due headline can be.
- That `:high` ranks above `:normal`, and `:normal` above `:low`. The proofs take that order from the code.
- How long a headline of 500 characters holds the strip.
- That an idle frame stays quick with 100,000 held headlines.
- Reading a font file, and which error a refused headline or font gives.
- The colors that `Palette.blend` and `premultiplied` work out.
- fonts/pack_font.c, and just on made-up fonts, whose letters are bitmaps or plain squares. test/pack_font.py is skipped where FreeType isn't installed.
- That a program that imports the package can be released. test/release.py releases the example above. slow/release_every_call.py, which is run by hand, releases a program that makes every call.
- That with nothing cued, the logs and pictures are the same as in versions that had no `cue`.

Apart from the proofs, every pixel and log entry from both kinds of ticker is compared with a plain ticker (tests/plain.tests). That's done in the sample font, and under generated edits and fonts, with start times, intervals, cues, headlines that are refused, and a clock that stands still, jumps and goes back.

## What's checked at run time
Each of these panics.
- A ticker's count of frames, headlines or turns passes 2^56.
- A headline of more than 512 GiB is added or given as a correction, and `longest_headline` is high enough to allow it.
- Settings are made whose speed isn't from 1 to the width.
