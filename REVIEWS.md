# Reviews

## 2027-01-08, after cues were added (e4a9875)
**No bug found.**

What I tried, all through a separate program that imports the package:
- 1,500 random runs against a model in Python, in three fonts and both kinds of ticker. They had adds, corrections, cues, withdrawals, embargoes, intervals, many ties and a clock that stalls and goes back, at widths from 1 to 257 and speeds up to the width. Every log entry matched, over about 199,000 trips, and so did the alpha and blue planes in the tenth of the frames that I compared.
- README.md's example, the demo, the ticket's cases 1 and 6, times 15,000 years either side of 1970, and the widest strip at the highest speed and gap.
- 100,000 headlines that expire one a frame, all at once, or are all urgent with the same times, and headlines of 1 MB. At 1,920 wide and speed 4, no frame took over 10 ms.
- Font files that are empty, cut short, doubled or wrong about their count, which were all refused, and one of 20,000 glyphs, which loaded in 0.1 s.
- pack_font on 22 outline fonts. It packed 21, and rightly refused one that has no `•`. I looked at every glyph of the sample font as the ticker draws it.

### For the owner to decide
README.md or NOTES.md allows each of these, but each could hurt. I saw them all. Unless it says otherwise, the frames are a second apart and have one boundary each, and the letters are what began.
1. **Fixing a typo can break an embargo.** Add a story that starts in an hour, and correct it with `Headline { text }`. It begins in the next frame. The same correction removes an expiration time, so a story that was to expire at 2 s keeps repeating. Should a correction keep the times that it leaves out?
2. **One frame with a wrong time does lasting harm.** Two frames were given a time a day ahead, and then the clock was put right. A story under a 30-minute embargo aired, and one that was to expire in an hour was gone for good, with nothing in the log to say so.
3. **A cue that can't air yet, or ever, still cancels the last one.** With A, B, C, D and a held E, cue A after the second frame and then cue E. Both calls succeed, and neither goes next: A B C D A. E then takes the first boundary after its embargo. A loses its cue in the same way if E has just passed its expiration time, and no frame has seen that yet.
4. **A cue doesn't always get the next boundary, though the ticket says so.** With A, B and C, cue C after the first frame, and add the urgent U and V: A U V C. Cueing a follow-up straight after another follow-up does nothing for it. These are open questions in NOTES.md.
5. **A warning's interval can be missed without limit.** With X due every second, cueing A before every frame gives X A A A A A A A A. With a high X due every second, a normal Y due every 2 seconds and eight others, Y airs once in 18 seconds.
6. **Editors can keep the other stories off the air.** Withdrawing an urgent vote count and adding it again after each frame gives it every turn, since it's never a follow-up. Adding a normal headline after each frame keeps a low one from ever airing.
7. **One character can refuse breaking news.** The sample font refuses "Wałęsa", an `é` that's written as `e` and U+0301, and pasted text with an invisible U+200B, U+FEFF or U+00AD, or with the narrow space U+202F in "7 PM". The error does name the character.
8. **Extreme input can drop frames.** With 100,000 one-dot headlines, no gap and a whole new screen each frame, a frame takes 180 ms. With a million ordinary ones, a frame in which one begins takes 13 ms of its 16.7. README.md's hostile font of 131 KB does take 2 GB, and 1.5 s for one frame.

## 2027-01-08, a second review of the same code (3d1358c)
**One bug found.** I found no wrong picture or log entry.

### Bug: a program that imports the package can't be released
**Input.** README.md's own example, with stet 20270105-b000e3838:
1. Run `stet new app tool`, and in app, empty src/ and remove test/.
2. Run `stet add DIR news/ticker`, where DIR is this folder.
3. Save the example as src/main.stet, and copy fonts/sans-48.tkf beside it.
4. Run `stet release`.

**The right answer** is a released program. SPEC.md asks for "a package that other programs import", README.md says to use it this way, and a release is how a Stet program ships.

**What it did.** It exited with 1 and wrote no program:

    release: FAILED: the claim at deps/news.ticker/picture/lettering.stet:117 isn't proved.

It names lines 193, 206, 221 and 250 of that file, and says of each that it "couldn't prove `text.size <= 1 << 48` for `text.decode_char(at)`". About 60 more claims are held up by that one.
- In app, `stet release --thorough` and `stet prove` fail at the same claim. So does the release of a second caller, and of the example with the package as it was before cues (089e330).
- In app, `stet build` and `stet prove deps` pass, and the built example runs.
- In this folder, `stet prove --thorough` and `stet release` pass, so the gate's proofs don't show it. The demo can be released too, once it has its `limits`.

### What else I tried
These are things that the first review doesn't list. The library was tried through separate programs that import it.
- All four planes of 320,000 frames, against pictures drawn in Python from the log and the font file. They had blended, premultiplied and hand-filled palettes, backgrounds that differ by one bit, widths up to 3,840, and glyphs up to 700 wide with bearings of ±600. All matched, in both kinds of ticker and in four builds: plain, `--dev`, `--min` and `--no-avx512`. So did saved strips, and tickers that were copied, changed and put back.
- Three promises that README.md only tests, all under constant corrections. In 3,000 runs, a due headline often waited for 2n + 1 others, and never for more. In 2,000 runs, no rewording, promoting or holding of the others kept a repeat off the air, and with nothing cued, their logs and pictures were those of 089e330.
- The ticket's cases 2 to 5, 7 and 8, the demo's saved pictures, and both benchmarks, whose two kinds of ticker gave the same checksums.
- 30 days on the air, with 15 million headlines added. Memory peaked at 1.4 MB, as it did for one hour.
- pack_font on BDF, PCF and gzipped PCF fonts with descenders, which came out right to the byte. A TrueType file cut at 152 places was either refused or packed as the whole one is. Bad sizes, the C locale and a full disk were refused.

### For the owner to decide
I saw each of these, and an owner could fairly accept them. The times are at 1,920 wide, speed 4 and 60 frames a second.
1. **A pasted article blocks breaking news, and nothing can stop it.** A headline of 5,000 characters began, and was withdrawn a second later. An urgent one that was added then waited 5 minutes 23 seconds, and another, which expired after 2 minutes, never aired. Should there be a longest headline, or a way to cut one short?
2. **A headline can expire without ever airing, and nothing says so.** "Polls close at 8", added behind 200 school closings to expire in 5 minutes, was accepted and never appeared in the log.
3. **One ticker takes another's ids.** Withdrawing the id of one ticker's first headline from a second ticker returned true, and removed that one's own first headline, an urgent warning. That could happen with a standby ticker, or one that's made again to change its speed. README.md doesn't say that an id belongs to one ticker.
4. **Hebrew is accepted, and airs backward.** pack_font packs `שלום`, and the ticker draws its first letter on the left. README.md does say that text runs from left to right.
5. **pack_font can't pack some bitmap fonts.** These were small files that I made, whose letters FreeType can draw. An OpenType bitmap font (.otb) is refused with "can't draw U+0020", and a BDF in ISO 8859-2 or KOI8-R with "the font has no U+0020". A TrueType font with bitmaps and empty outlines packs without a warning, but has no ink, so "Hello" is then refused as blank.
