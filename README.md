# ticker
This Stet package draws a news ticker: a strip of headlines that scrolls along the picture while editors keep changing them. You give it a font, and add, correct, cue and withdraw headlines as it runs. For each frame of video, it gives you a color picture, a matching transparency picture and a log of what aired. It reads no clock and no files, so your program tells it the time and sends the pictures to the mixer.

## Getting started
Set the shell variable `TICKER` to the full path of this package's folder. Then run these commands in an empty folder, to make a project that has the package and its sample font. The second can take a minute.

```sh
stet new . tool empty
stet add "$TICKER" news/ticker
cp "$TICKER/fonts/sans-48.tkf" src/
```

Replace src/main.stet with this program, which plays ten seconds at 60 frames a second.

```stet
import news/ticker { Font, Headline, Settings, Ticker }

const font_file: [u8] = embed "sans-48.tkf"

fn main() {
  start = Clock.now()
  var ticker = Ticker.sliding(Font.decode(font_file), Settings { width: 1920, speed: 4 })
  ticker.add(Headline { text: "Polls close at 8", expires: start + 2s })
  ticker.add(Headline { text: "Flooding closes Route 9", priority: :urgent, interval: 30s })
  ticker.add(Headline { text: "Okafor wins", starts: start + 5s })

  for frame in 0..600 {
    for entry in ticker.next_frame(start + 1s * frame / 60) {
      Console.print("frame {entry.frame}: {entry.event} {entry.headline.text}")
    }

    // Send ticker.pictures().color and ticker.pictures().alpha to the mixer here.
  }
}
```

Run it with `stet run`, and it prints this log.

```text
frame 0: began Flooding closes Route 9
frame 105: began Polls close at 8
frame 177: began Flooding closes Route 9
frame 283: began Flooding closes Route 9
frame 388: began Okafor wins
frame 449: began Flooding closes Route 9
frame 555: began Okafor wins
frame 569: ended Flooding closes Route 9
```

The urgent flood goes first. The polls air once before they expire, and the result waits for its start time.

To see some pictures, run the demo in this package's folder. It plays 20 seconds of edits, and saves both pictures and their mix in ticker-demo/.

    stet build demo/main.stet -o tmp/demo && tmp/demo

## The rules
### Trips and boundaries
A *trip* is one passage of a headline across the screen. It *begins* in the first frame that shows any of the headline, and *ends* in the first that no longer does. A trip that has begun always scrolls through unchanged.

A *boundary* is a place where the next trip can begin. It's a fixed gap after the last headline, or at the right edge if the strip is idle. The next headline is chosen in the frame that brings a boundary on screen, and that choice is called a *turn*.

The *queue* has the headlines that may air. A headline is *new* until its first trip. After that it's a *repeat*, and keeps coming round until it expires or is withdrawn.

### Headlines and their times
A `Headline` has a `text` and a `priority`, which is `:urgent`, `:high`, `:normal` (the default) or `:low`. It may also have any of these three fields.

- `expires` is its expiration time. The first frame at or after that time drops it from the queue for good. If its turn doesn't come in time, it never airs, and the log doesn't mention it.
- `starts` is its start time, or embargo. It's *held* in any frame before that time, even if it has aired or the clock has gone back. Turns are chosen as if held headlines weren't in the queue, and the strip idles if all are held. A held headline keeps its places in line, and can be edited or expire as usual.
- `interval` asks for it to come round again that long after each of its trips begins.

A headline is *live* if it's in the queue, isn't held and hasn't expired. All that this page promises about a headline's turn applies while it's live.

A text may have 500 characters, unless the settings give another `longest_headline`. Every code point counts as one, even if it draws nothing, and urgent headlines have the same limit. Since nothing cuts a trip short, the limit decides how long one can hold up urgent news. In the sample font, at speed 4 and 60 frames a second, 500 characters take about half a minute, or a minute if they're all `W`.

### Calls
| Call | What it does |
|-|-|
| `add(headline)` | Queues a headline, and returns its id. |
| `correct(id, headline)` | Changes a headline from its next trip on. Read the warning under "Corrections" first. |
| `cue(id)` | Asks for a headline to go next, once. |
| `withdraw(id)` | Takes a headline out of the queue. It returns false if it was already gone. |
| `next_frame(now)` | Paints the frame that will air at the time `now`. It returns a log entry for each trip that ended or began in it. |
| `pictures()` | Lends you the latest frame's pictures, until the ticker next changes. |

An edit that's refused changes nothing, and fails in one of three ways.
- A `TextError` means that the text is longer than the limit (`:too_long`, which comes before any other error), is blank, or has a character that the font lacks. That refuses even an urgent headline, since a stand-in could put a wrong name on the air.
- A `ScheduleError` means that the start time is at or after the expiration time (`:start_not_before_expiry`), or that the interval is zero or less (`:interval_not_positive`).
- `NotQueued` means that the headline to be corrected or cued has been withdrawn, or that a frame has seen it expire.

An id belongs to the ticker that gave it. Another ticker may take it for one of its own, and edit an unrelated headline. So keep separate ids for a standby ticker, or one that you make again with new settings.

A Ticker is a plain value with one owner, so have the task that makes the frames apply the edits between them.

### Corrections
> **Warning: a correction always replaces the priority and the interval.** Correcting with `Headline { text }` makes an urgent story normal, and drops its interval. Give both again, as in `Headline { text, priority: story.priority, interval: story.interval }`.

A correction keeps the start time and the expiration time if it leaves them out, and is refused if a time that it gives clashes with one that it keeps. To lift an embargo, give a start time that has passed. An expiration time can be put off as far as you like, but not removed.

A correction keeps a headline's place in line, except as the next section says.

### Urgent headlines and follow-ups
A headline *waits among the urgent ones* from when it's added as urgent, made urgent, or reworded while it's urgent, until its next trip begins. They go in the order that they joined, even if they were held meanwhile. One that's demoted before it begins has its old place back.

While it waits, a headline is a *follow-up* if its latest trip was urgent too. That includes a trip as a repeat, and holds even if it has since been demoted and made urgent again. A headline that's withdrawn and added again is a new one, and so no follow-up.

Straight after a follow-up begins, all follow-ups are *passed over* for one turn, unless nothing else is live. They keep their places, and air in their latest wording. So one correction to urgent news goes straight on, but a vote count that keeps changing gets every other turn.

With n urgent headlines ahead of it, a follow-up waits for the headline that's entering the screen and at most 2n + 1 more. Each takes its width and a gap, divided by the speed, in frames. That's about 4 seconds for 900 pixels, at speed 4 and 60 frames a second.

### Intervals
A headline is *due* once its interval has passed since the frame in which its latest trip began. A correction doesn't restart that count, even if it gives the first interval. A headline that's new, is held or waits among the urgent ones is never due.

### Cues
To get a correction on the air without dressing it as urgent, call `correct(id, headline)` and `cue(id)`. The *cued* headline begins at the next boundary, whatever its priority or its place in line, and whether or not it has aired. Its trip looks like any other of its priority.

There's one cue at a time. Cueing another headline replaces it for good, and cueing the same one again changes nothing. A correction keeps the cue. It's used up when its headline begins, and dropped if the headline is withdrawn or expires.

A cue has to wait in three cases, and is kept meanwhile.
- Headlines that wait among the urgent ones go first, even if they're added after the cue. But a cued headline does go before follow-ups that are being passed over.
- A cued headline that itself waits among the urgent ones keeps its place there, so cueing a follow-up doesn't bring it on sooner.
- A held headline waits for its start time, while the others carry on.

### Whose turn it is
Each boundary goes to the first of these that applies.
1. An *urgent turn* goes to the first headline that waits among the urgent ones and isn't being passed over.
2. A *cued turn* goes to the cued headline, unless it waits among the urgent ones.
3. A *due turn* goes to the due headline of highest priority, then the one that fell due earliest, then the one whose latest trip began first. After a due turn, this step is skipped until step 4 has given a turn. Urgent and cued turns don't count for that.
4. An *ordinary turn* goes to a new headline, by priority and then by age, or else to the repeat that has waited longest. Intervals play no part here, so a headline may air before it's due.
5. A follow-up that was passed over has an urgent turn after all.

After any kind of turn, the headline goes to the back of the repeats, and its interval counts from that frame. The trip is urgent if the headline is.

### How late a due headline can be
An interval is no deadline. Say that n other headlines of the same priority have intervals, none of higher priority has one, and the clock doesn't go back. Then a headline that falls due waits for the one that's entering the screen, for any urgent or cued turns, and for at most 2n + 1 more headlines. So a lone warning is at most two headlines late, plus the urgent and cued turns.

Those turns have no limit, since editors can keep sending urgent news and cues. Nor is there a limit if headlines of higher priority have intervals, since they can take every due turn and leave the others only their ordinary ones.

### Pictures and settings
`color.red`, `color.green`, `color.blue` and `alpha` each have a byte for each pixel, at `y * width + x`. Alpha is 0 for clear and 255 for opaque. The strip is as tall as the font.

In `Settings`, the `width`, the `speed` and the `gap` between headlines are in pixels, up to 65,535. The strip moves by the speed in each frame.

A font gives each pixel one of 16 *levels* of ink, and where letters overlap, the higher level shows. A *palette* gives each level a color and an alpha. An urgent trip has the setting `urgent_palette` from its first column to its last, and everything else has `palette`. They default to yellow and white letters on a clear strip.

Make a palette with `Palette.blend(background, ink)`, or fill in its tables for an outlined font or for Y′CbCr. If your mixer expects a shaped RGB fill, give both palettes, each with `.premultiplied()`, since a default one would show there as a solid bar.

There are two kinds of ticker, which give the same pictures and log. `Ticker.sliding(font, settings)` only lends its pictures, and is some 30 times faster ([bench/README.md](bench/README.md) has the times). `Ticker(font, settings)` also has each frame in the field `strip`, which you can keep with `saved = ticker.strip`. A sliding ticker's `strip` is empty.

### Fonts
Text runs from left to right, with one *glyph*, or letter's picture, for each code point. There's no kerning or shaping.

The sample font is 48 pixels tall, and has ASCII, `‘’“”–—…•€`, and everything from U+00A0 (the no-break space) to U+00FF (`ÿ`). [fonts/README.md](fonts/README.md) says how to pack a font of your own, and gives the file format.

The sample and every packed font also have six characters that turn up unseen in pasted text. The narrow spaces U+2009 and U+202F are the same as the ordinary space. U+00AD (the soft hyphen), U+200B, U+2060 and U+FEFF draw nothing and take no room.

Use only fonts that you trust. A ticker's memory grows with the font's height times how far its glyphs overhang, so two extreme glyphs in a file of 131 KB can take 2 GB.

### What can panic
These three things are checked as the program runs, and each of them panics.
- A ticker's count of frames, headlines or turns passes 2^56.
- An edit has a text of more than 512 GiB, and `longest_headline` is high enough to allow it.
- Settings are made whose speed isn't from 1 to the width.

## What's proved
These hold for both kinds of ticker, with any font, settings and series of calls. They go by the times that you give `next_frame`, so a wrong clock can still air a story early or make it expire.

### Pictures and the log
- From the first frame on, every pixel of both pictures is right. Each letter is where the font's spacing puts it, and a pixel's color and alpha come from the same level of the right palette.
- Each frame is the last one moved left by exactly the speed, apart from the columns that have just come on.
- A headline enters at the right edge, and keeps its wording and lettering until it has left.
- Headlines are always at least a gap apart. While any headline is live, one begins at every boundary.
- A frame's log has one entry for each trip that ended, then one for each that began, and no others. Each has that frame's number and time, and the wording that was drawn.
- `Font(height, glyphs)` succeeds exactly when the height isn't 0, each glyph has the right number of pixels, and no two are for the same character. The font then has just those glyphs, unchanged.

### What never begins
- Only a live headline begins, and never one that's longer than the limit.
- One that's withdrawn, or that a frame has seen expire, never begins again, even if the clock goes back.
- A headline never begins before its start time, or at or after its expiration time. Only a correction that gives it an earlier start time or a later expiration time can lift those limits.
- A frame drops only expired headlines from the queue, and a held one keeps its places in line.

### Turns
- Every boundary goes to the headline that the five steps under "Whose turn it is" choose, even when a frame has several. That headline goes to the back of the repeats, and its interval counts from that frame.
- There's an ordinary turn between any two due turns.
- A headline joins the back of the waiting urgent ones just when "Urgent headlines and follow-ups" says, and one that's already waiting keeps its place.
- While one waits, and stays live and urgent, only those that were already ahead of it can begin first, once each. If it's a follow-up, so can one other headline straight after each follow-up. With n ahead of it, that's at most 2n + 1 headlines in all.
- Two follow-ups never begin in a row while there's a live headline that isn't one.
- A live cued headline begins at the next boundary, except in the cases under "Cues".
- One cue gives at most one cued turn, and only to its own headline. It lasts exactly until that headline begins or leaves the queue, or another is cued. There are no cued turns while nothing is cued.

### Edits
- A headline is accepted exactly when it's within the limit on length, the font has all of its characters, one of them has ink, any start time is before any expiration time, and any interval is more than zero. For a correction, that includes the times that it keeps, and its headline has to be in the queue.
- A correction changes a start time or an expiration time only by giving a new one. It always replaces the text, priority and interval.
- A correction doesn't change whether a headline has aired, when its latest trip began, whether that trip was urgent, or how long it has waited for an ordinary turn.
- A cue is accepted exactly when its headline is in the queue, and changes nothing but which headline is cued.
- An edit changes no headline but its own, and one that's refused changes nothing.

### Staying on the air
- `next_frame` always ends. It can't panic, and nor can an edit, `pictures` or making a ticker, apart from the first two cases under "What can panic". That doesn't cover running out of memory.
- Every index and sum in the library is in range. That leaves out the demo, the benchmarks and the font packer.

## What's only tested
- Each repeat gets its turn in the end, unless editors keep adding or cueing others.
- A due headline is no later than this page says.
- `:high` ranks above `:normal`, and `:normal` above `:low`. The proofs take that order from the code.
- A headline of 500 characters holds the strip for as long as this page says.
- An idle frame stays quick with 100,000 held headlines.
- A font file is read correctly, and a refused headline or font gives the right error.
- `Palette.blend` and `premultiplied` work out the right colors.
- The font packer works, though it's only tried on made-up fonts, and only where FreeType is installed.
- A program that imports the package can be released. test/release.py follows "Getting started" and releases the example. slow/release_every_call.py, which is run by hand, releases a program that makes every call.

The tests also compare every pixel and log entry from both kinds of ticker with a slow, plain one (tests/plain.tests). They do that in the sample font, and under generated fonts and edits, with a clock that stands still, jumps and goes back.

## Where the code is
- ticker.stet has the calls and their claims, and proved.stet has the claims that span several calls.
- schedule/ decides what airs. queue.stet applies the edits, ranking.stet compares headlines for a turn, and crawl.stet moves them along.
- screen/ makes each frame from the last, starting in painter.stet.
- picture/ has the vector code. Each letter is joined to a packed tape once (tape.stet), and a frame's right edge is expanded from that (strip.stet). A sliding ticker moves a frame by starting it a few bytes further on (reel.stet).

schedule/turns.stet, screen/view.stet and tests/plain.tests restate the rules in order to check the code. Never merge them with it, since one slip would then change both.
