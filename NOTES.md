# Notes

## Open questions
None.

## Rules that must always hold
1. The strip moves by exactly the chosen number of pixels each frame, whatever the editors do.
2. A correction never changes a headline that's already on screen.
3. An urgent headline that's no follow-up enters at the next headline boundary, behind only the urgent ones that were already waiting. README.md says what a follow-up is.
4. An expired or withdrawn headline never begins.
5. The color and transparency pictures show the same letters in the same place, exactly as the font has them, at any pixel offset.
6. The log says exactly what aired, in the wording that viewers saw.
7. No edit that the ticker has accepted can make a later frame panic.
8. Whatever the editors do, two follow-ups never begin in a row while the queue has an unexpired headline that isn't one.
9. A follow-up begins unless it's withdrawn, is demoted or expires. Only the urgent headlines that were already waiting can go before it, and one other straight after each follow-up.

## Other rules
- No share of the turns is kept for repeats or low priority, and a headline doesn't move up as it waits. So nothing repeats while editors add headlines faster than they can air.
- A character that the font lacks refuses even an urgent headline, since a stand-in could put a wrong name on the air.
- Frames are progressive.
- A headline starts at its first letter's picture and ends at its last, so spaces around it take no room.
- Where glyphs overlap, a pixel takes the higher of their levels.
- The next headline is chosen in the frame that will show its first column. If the ticker is idle, that's the next frame.
- Once a frame has seen a headline expire, it stays gone, even if a later frame has an earlier time.
- Until the first frame, both pictures are all zeros.
- An urgent headline has the urgent palette on every trip, from its first column to its last. The gaps around it have the usual one.
- A follow-up stops being one as it begins. So unless it's reworded again first, it can be the repeat that goes between itself and the next follow-up.
