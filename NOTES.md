# Notes

## Open questions
None.

## Rules that must always hold
1. The strip moves by exactly the chosen number of pixels each frame, whatever the editors do.
2. A correction never changes a headline that's already on screen.
3. While it isn't held, an urgent headline that's no follow-up enters at the next headline boundary, behind only the urgent ones that were already waiting. README.md says what held, due, cued and a follow-up mean, and what the kinds of turn are.
4. An expired or withdrawn headline never begins.
5. The color and transparency pictures show the same letters in the same place, exactly as the font has them, at any pixel offset.
6. The log says exactly what aired, in the wording that viewers saw.
7. No edit that the ticker has accepted can make a later frame panic.
8. Whatever the editors do, two follow-ups never begin in a row while the queue has an unexpired headline that isn't one and isn't held.
9. A follow-up begins unless it's withdrawn, is demoted, is held or expires. While it isn't held, only the urgent headlines that were already waiting can go before it, and one other straight after each follow-up.
10. Whatever the editors or the clock do, a headline never begins before its start time.
11. Between any two due turns there's an ordinary turn, and a due turn never takes a boundary that an urgent headline is owed.
12. Where no headline has a start time or an interval, the clock decides nothing but what has expired, and there are no due turns.
13. One cue gives at most one cued turn, and changes no headline's wording, priority or times.
14. While nothing is cued there are no cued turns, and cues play no part in what's logged or shown.
15. A program that imports the package can be released.
16. A correction changes a start time or an expiration time only by giving a new one.
17. No headline that's longer than the ticker's limit ever begins.

## Other rules
- No share of the turns is kept for repeats or low priority, and a headline doesn't move up as it waits. So while editors add headlines faster than they can air, only those that are due or cued repeat.
- A character that the font lacks refuses even an urgent headline, since a stand-in could put a wrong name on the air.
- `longest_headline` may be 0, and then every headline is refused.
- Frames are progressive.
- A headline starts at its first letter's picture and ends at its last, so spaces around it take no room.
- Where glyphs overlap, a pixel takes the higher of their levels.
- The next headline is chosen in the frame that will show its first column. If the ticker is idle, that's the next frame.
- Once a frame has seen a headline expire, it stays gone, even if a later frame has an earlier time.
- Until the first frame, both pictures are all zeros.
- An urgent headline has the urgent palette on every trip, from its first column to its last. The gaps around it have the usual one.
- A follow-up stops being one as it begins. So unless it's reworded again first, it can be the repeat that goes between itself and the next follow-up.
- An edit with several faults is refused for the first of these: its length, its text, its start time, its interval, and a headline that's no longer queued. A correction's times include those that it keeps, and a headline that's no longer queued has none to keep.
- Of two headlines that fell due together, the one whose trip began first is the one that viewers saw first, even if the clock went back between them.
- A headline that's due stops being due if the clock goes back far enough, or a correction lengthens its interval enough.
- A due headline's turn is a due turn even if it was the next repeat anyway.
- Changing only the start time or the interval of an urgent headline that has aired isn't news, so it doesn't wait among the urgent ones again.
- A headline always counts as having fallen due one interval after its latest trip began, even if it was held then or got its interval later.
- A cued headline's turn is a cued turn even if it was due or next in line anyway, so it neither pays for a due turn nor counts as one.
- A headline that's past its expiration time can be cued until a frame has seen it expire, just as it can be corrected. That replaces any earlier cue.
