# Notes

## Open questions
SPEC.md is silent on these, so each has the answer that the package gives today.

- **Does a headline air once, or repeat?** It repeats until it expires or is withdrawn.
- **What do the priorities below urgent do?** They order the headlines that haven't aired yet. After that, all headlines take equal turns, urgent ones too. New headlines go before repeats, so nothing repeats while editors add them faster than they can air. Nor does a headline move up as it waits: in bench/election_night.stet's four hours, none repeats and no `:low` one airs. The alternative is to keep a share of the turns for those.
- **Does withdrawing a headline pull it off the screen?** No. Once its first column is on screen it scrolls through, as it does if it expires or is corrected.
- **Should a character that the font lacks stop a headline?** It does, even an urgent one. The sample font has no `É`, `Ñ`, `è` or no-break space. The alternative is to draw a stand-in.
- **Which pixel format does the video equipment take?** The package gives planes of one byte a pixel: red, green and blue for color, and one for transparency. Frames are progressive.

## Rules that must always hold
1. The strip moves by exactly the chosen number of pixels each frame, whatever the editors do.
2. A correction never changes a headline that's already on screen.
3. An urgent headline that's no follow-up enters at the next headline boundary, behind only the urgent ones that were already waiting. README.md says what a follow-up is.
4. An expired or withdrawn headline never begins.
5. The color and transparency pictures show the same letters in the same place, exactly as the font has them, at any pixel offset.
6. The log says exactly what aired, in the wording that viewers saw.
7. No edit that the ticker has accepted can make a later frame panic.
8. Whatever the editors do, two follow-ups never begin in a row while the queue has an unexpired headline that isn't one.
9. A follow-up begins unless it's withdrawn, is demoted or expires. Only the urgent headlines that were already waiting can go before it, and one other straight after each follow-up.

## Other rules
- A headline starts at its first letter's picture and ends at its last, so spaces around it take no room.
- Where glyphs overlap, a pixel takes the higher of their levels.
- The next headline is chosen in the frame that will show its first column. If the ticker is idle, that's the next frame.
- Once a frame has seen a headline expire, it stays gone, even if a later frame has an earlier time.
- Until the first frame, both pictures are all zeros.
- An urgent headline has the urgent palette on every trip, from its first column to its last. The gaps around it have the usual one.
- A follow-up stops being one as it begins. So unless it's reworded again first, it can be the repeat that goes between itself and the next follow-up.
