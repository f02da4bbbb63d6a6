# Reviews

## 2027-01-08, after cues were added (e4a9875)
**No bug found.**

What I tried, all through a separate program that imports the package:
- 1,500 random runs against a model in Python, in three fonts and both kinds of ticker. They had adds, corrections, cues, withdrawals, embargoes, intervals, many ties and a clock that stalls and goes back, at widths from 1 to 257 and speeds up to the width. Every log entry matched, over about 199,000 trips, and so did the alpha and blue planes in the tenth of the frames that I compared.
- README.md's example, the demo, the ticket's cases 1 and 6, times 15,000 years either side of 1970, and the widest strip at the highest speed and gap.
- 100,000 headlines that expire one a frame, all at once, or are all urgent with the same times, and headlines of 1 MB. At 1,920 wide and speed 4, no frame took over 10 ms.
- Font files that are empty, cut short, doubled or wrong about their count, which were all refused, and one of 20,000 glyphs, which loaded in 0.1 s.
- pack_font on 22 outline fonts. It packed 21, and rightly refused one that has no `•`. I looked at every glyph of the sample font as the ticker draws it.

### For the owner to decide
README.md or NOTES.md allows each of these, but each could hurt. I saw them all. Unless it says otherwise, the frames are a second apart and have one boundary each, and the letters are what began.
1. **Fixing a typo can break an embargo.** Add a story that starts in an hour, and correct it with `Headline { text }`. It begins in the next frame. The same correction removes an expiration time, so a story that was to expire at 2 s keeps repeating. Should a correction keep the times that it leaves out?
2. **One frame with a wrong time does lasting harm.** Two frames were given a time a day ahead, and then the clock was put right. A story under a 30-minute embargo aired, and one that was to expire in an hour was gone for good, with nothing in the log to say so.
3. **A cue that can't air yet, or ever, still cancels the last one.** With A, B, C, D and a held E, cue A after the second frame and then cue E. Both calls succeed, and neither goes next: A B C D A. E then takes the first boundary after its embargo. A loses its cue in the same way if E has just passed its expiration time, and no frame has seen that yet.
4. **A cue doesn't always get the next boundary, though the ticket says so.** With A, B and C, cue C after the first frame, and add the urgent U and V: A U V C. Cueing a follow-up straight after another follow-up does nothing for it. These are open questions in NOTES.md.
5. **A warning's interval can be missed without limit.** With X due every second, cueing A before every frame gives X A A A A A A A A. With a high X due every second, a normal Y due every 2 seconds and eight others, Y airs once in 18 seconds.
6. **Editors can keep the other stories off the air.** Withdrawing an urgent vote count and adding it again after each frame gives it every turn, since it's never a follow-up. Adding a normal headline after each frame keeps a low one from ever airing.
7. **One character can refuse breaking news.** The sample font refuses "Wałęsa", an `é` that's written as `e` and U+0301, and pasted text with an invisible U+200B, U+FEFF or U+00AD, or with the narrow space U+202F in "7 PM". The error does name the character.
8. **Extreme input can drop frames.** With 100,000 one-dot headlines, no gap and a whole new screen each frame, a frame takes 180 ms. With a million ordinary ones, a frame in which one begins takes 13 ms of its 16.7. README.md's hostile font of 131 KB does take 2 GB, and 1.5 s for one frame.
