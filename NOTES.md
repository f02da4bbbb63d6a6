# Notes

## Open questions
None.

## Rules that must always hold
README.md explains the terms.

1. The strip moves by exactly the chosen number of pixels each frame, whatever the editors do.
2. A correction never changes a headline that's already on screen, and changes a start time or an expiration time only by giving a new one.
3. An urgent headline that's waiting begins, unless it's withdrawn, is demoted, is held or expires. While it isn't held, it takes the next boundary, behind only the urgent ones that were already waiting. The one exception is that a follow-up also lets one other headline go straight after each follow-up. So whatever the editors do, two follow-ups never begin in a row while there's a live headline that isn't one.
4. Whatever the editors or the clock do, a headline never begins before its start time, once it has expired or been withdrawn, or if it's longer than the ticker's limit.
5. Between any two due turns there's an ordinary turn, and a due turn never takes a boundary that an urgent headline is owed.
6. Each cued turn uses up a cue, and a cue changes no headline's wording, priority or times.
7. The color and transparency pictures show the same letters in the same place, exactly as the font has them, at any pixel offset.
8. The log says exactly what aired, in the wording that viewers saw.
9. No edit that the ticker has accepted can make a later frame panic.
10. A program that imports the package can be released.

## Other rules
- No share of the turns is kept for repeats or low priority, and a headline doesn't move up as it waits. So while editors add headlines faster than they can air, only those that are due or cued repeat.
- `longest_headline` may be 0, and then every headline is refused.
- Frames are progressive.
- A headline starts at its first letter's picture and ends at its last, so spaces around it take no room.
- Until the first frame, both pictures are all zeros.
- A follow-up stops being one as it begins. So unless it's reworded again first, it can be the repeat that goes between itself and the next follow-up.
- An edit with several faults is refused for the first of these: its length, its text, its start time, its interval, and a headline that's no longer queued. Such a headline has no times for a correction to keep.
- Of two headlines that fell due together, the one that viewers saw first goes first, even if the clock went back between their trips.
- A headline that's due stops being due if the clock goes back far enough, or a correction lengthens its interval enough.
- A headline always counts as having fallen due one interval after its latest trip began, even if it was held then or got its interval later.
- A due headline's turn is a due turn even if it was the next repeat anyway. A cued headline's turn is a cued turn even if it was due or next in line.
