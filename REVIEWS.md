# Reviews

## 2027-01-09, at a005fe1

A second look, at what the review below left out: touch, keys, moves at a margin, the century and older drafts. **I found no new bug.** The code hasn't changed, so that review's bug still stands.

### For the owner to decide

No numbered rule forbids these, but a player could be hurt or misled. The first matters most.

1. **Shift and "Bring the rest" can change several gaps.** README.md and the switch's tip both say that only one changes. But once the line's end reaches its stop, the last gaps are squeezed, and the page doesn't say so.
   - In a fresh CORNELIA, press Shift+→ 40 times on the O. CO opens by 40 mm, and EL, LI and IA close by 6, 7 and 7.
   - A finished line has little room, so it happens sooner there. From the master's CORNELIA, press Shift+→ 12 times on the R, and Shift+← 12 times. EL stays 5 mm tighter, and the evenness has gone from 94 to 89.
   - A test relies on the squeeze, so it looks deliberate. Should the slide stop there, or should the words change?
2. **Trying a parting or a size can spoil the rest of a line that fits.** From the master's CORNELIA, press J twice on the N. The join is back, but CO is 16 mm tighter, and the evenness is 76. Or press S twice on the O: the line ends 21 mm too long, at 58, with most gaps closed to the wall. Undo mends this and the case above, but not after a reload.
3. **On a phone held sideways, a stone of one line gives its hints and refusals off the screen.** At 844 by 390, open CORNELIA, scroll down to Hint and tap it. The O is outlined, but the words are above the window. "The rest is sliding" and "Two small letters can't stand side by side" are too. Rule 15 keeps the words in view only for several lines. After "Carve it" there, the story is off the screen, and so is a memorial's first line.
4. **A score of 90 is called a master's, even where he gets more.** Set "Margaret Hill / 1931-2019 / Rest in peace" as he does, for 95, and move the last 9 right by 25 mm. That gap has 64.4 cm², where 39.1 is typical, but the page says that "the moss lies as evenly as a master's". Neither README.md nor the help gives the ranks.
5. **A tall I can hide the flag's word.** In "Ann / Philip", press J on each I, and → 5 times on the second. The flag is on the right pair, but its first two letters are behind the first I.

### What I tried

All of it was on the built page, in Chromium.

- 1,200 random drags and keys on 60 phrases. After each, I measured the wall between the drawn grooves, and it was never under 5 mm. Undo and Redo went all the way back and forth on each phrase. I carved 32 of them, and the harm, the story's count and the verdict agreed with the gauges.
- 86 stones of one line, worked on in a build from before there were several lines (21cd62a), and opened in today's. Every draft, first draft and reading was the same.
- Emulated touch, upright and sideways: double taps after a hint and on "Carve it" and "Next stone", and about 900 presses on grooves. Two took the next letter, both on a T beside an I.
- Keys with Caps Lock, in the field, behind the help, and after the focused button has gone. Forced colors, a window of 320 pixels, and text at twice the size.
- About 50 odd phrases, such as look-alike dashes, ligatures, emoji and hidden characters, and nine odd links. A pasted megabyte is refused after 12 seconds. With 1,000 saved memorials, a nudge takes about 30 ms.
- Two tabs that save at once lose a move, as README.md warns: 20 of 20 in the same millisecond, 2 of 20 at 5 ms apart, and none at 50 ms unless a tab is kept busy meanwhile. One person is unlikely to manage that.
- I didn't try another browser, a real touch screen or a screen reader.

## 2027-01-09, at 11a8ab2

One small bug. I found no panic, no wrong score or flag, and no work lost against the rules.

### Bugs

1. **A correction opens a gap that rule 24 says it keeps.**
   - **Input:** with nothing saved, open HANLY. Press J on the N, and ← 30 times on the Y. Type "Hatly".
   - **Right answer:** L and Y stay 54 mm apart, middle to middle. Rule 24 says that a gap opens "only beside the new letter or an I that the old one was joined to", and theirs is neither.
   - **What it did:** T and L stay joined, and L and Y go to 68 mm. The page says that the setting was kept.
   - HANLEY to HATLEY does the same, with N and L joined and a small, high E tucked in: L to E goes from 26 to 41 mm. A search of tightly packed lines found it after a new T that's joined to an L, P, R or B, by up to 29 mm. It also found a 2 mm opening before the punctuation that stands before a joined I.
   - In each case that the search found, one millimeter less would break the wall. So rule 24 can't keep both that join and that gap, and it may be the rule that has to change.

### For the owner to decide

README.md or the ticket allows each of these, but a player could be hurt by it.

1. **"Your setting was kept" is said even when part of it wasn't.** Nudge the C of CATHERINE WATSON left and type "Catherine Eatson". The line is pushed in, so CA, AT, SO and ON close by 8, 9, 2 and 15 mm. Or join N and E in CORNELIA and type "Corselia", which loses the join. Neither is mentioned. Should the page say what changed?
2. **A draft with no work in it stops a correction, and the page doesn't say why.** Nudge a letter of CARNELIA and undo it. Work on CORNELIA, and type "Carnelia": it opens as a first draft. An earlier correction does the same. Correct 2019 to 2018, go back and work on, and correct it again: the older setting opens. No control removes a draft, so the newer work can never be carried over.
3. **A finished stone can come back far too long, even though its line got shorter.** The new face is cut to the master's new setting. His HANLEY fits its face of 434 mm. Corrected to HATLEY, it's 33 mm shorter, on a face of 318.
4. **"Start over" is final after one look at another stone,** or a reload (rule 12). It doesn't ask first, and it's next to Hint.
5. **Only the last own phrase is offered** (rule 11). After a correction, the old stone and its best score can be reached only by typing its phrase again, or by its link.

### What I tried

- The built page in Chromium, at 390, 800 and 1280 pixels. After each of 600 random moves, I worked out the median, flag, gauges and score from the drawn moss, and looked for figures or buttons that overlap.
- 700 random steps in two tabs, with 110 corrections. Each came back after a reload, and none changed a saved draft or score.
- Full storage that's then freed, blocked storage, Back to a cached page after newer work, and double-clicks on Carve it, Set it again and a join.
- Odd spaces, ligatures, accents, `& ? # % +` in the address, lone punctuation, and three lines of 24. Opening, dragging and correcting those each took under a second.
- The rules alone: 280,000 changes of one letter in packed lines, and thousands of corrections to names and epitaphs. No master's setting had to be pushed in.
- I didn't try another browser, a real touch screen, or two tabs that save within milliseconds.
