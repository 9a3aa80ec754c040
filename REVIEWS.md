# Reviews

## 2027-01-09, at 11a8ab2

One small bug. I found no panic, no wrong score or flag, and no work lost against the rules.

### Bugs

1. **A correction opens a gap that rule 24 says it keeps.**
   - **Input:** with nothing saved, open HANLY. Press J on the N, and ← 30 times on the Y. Type "Hatly".
   - **Right answer:** L and Y stay 54 mm apart, middle to middle. Rule 24 says that a gap opens "only beside the new letter or an I that the old one was joined to", and theirs is neither.
   - **What it did:** T and L stay joined, and L and Y go to 68 mm. The page says that the setting was kept.
   - HANLEY to HATLEY does the same, with N and L joined and a small, high E tucked in: L to E goes from 26 to 41 mm. A search of tightly packed lines found it after a new T that's joined to an L, P, R or B, by up to 29 mm. It also found a 2 mm opening before the punctuation that stands before a joined I.
   - In each case that the search found, one millimeter less would break the wall. So rule 24 can't keep both that join and that gap, and it may be the rule that has to change.

### For the owner to decide

README.md or the ticket allows each of these, but a player could be hurt by it.

1. **"Your setting was kept" is said even when part of it wasn't.** Nudge the C of CATHERINE WATSON left and type "Catherine Eatson". The line is pushed in, so CA, AT, SO and ON close by 8, 9, 2 and 15 mm. Or join N and E in CORNELIA and type "Corselia", which loses the join. Neither is mentioned. Should the page say what changed?
2. **A draft with no work in it stops a correction, and the page doesn't say why.** Nudge a letter of CARNELIA and undo it. Work on CORNELIA, and type "Carnelia": it opens as a first draft. An earlier correction does the same. Correct 2019 to 2018, go back and work on, and correct it again: the older setting opens. No control removes a draft, so the newer work can never be carried over.
3. **A finished stone can come back far too long, even though its line got shorter.** The new face is cut to the master's new setting. His HANLEY fits its face of 434 mm. Corrected to HATLEY, it's 33 mm shorter, on a face of 318.
4. **"Start over" is final after one look at another stone,** or a reload (rule 12). It doesn't ask first, and it's next to Hint.
5. **Only the last own phrase is offered** (rule 11). After a correction, the old stone and its best score can be reached only by typing its phrase again, or by its link.

### What I tried

- The built page in Chromium, at 390, 800 and 1280 pixels. After each of 600 random moves, I worked out the median, flag, gauges and score from the drawn moss, and looked for figures or buttons that overlap.
- 700 random steps in two tabs, with 110 corrections. Each came back after a reload, and none changed a saved draft or score.
- Full storage that's then freed, blocked storage, Back to a cached page after newer work, and double-clicks on Carve it, Set it again and a join.
- Odd spaces, ligatures, accents, `& ? # % +` in the address, lone punctuation, and three lines of 24. Opening, dragging and correcting those each took under a second.
- The rules alone: 280,000 changes of one letter in packed lines, and thousands of corrections to names and epitaphs. No master's setting had to be pushed in.
- I didn't try another browser, a real touch screen, or two tabs that save within milliseconds.
