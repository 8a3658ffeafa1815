# Reviews

The five bugs in the two reviews of 2027-01-08 are fixed. The owner has settled their five questions,
and each thing stays as it is.

## 2027-01-08, at ca6981f

Two small bugs, and none in the rules for narrators, handovers, the reader or surprises.

### What I tried

All of it was on the built page, in Chromium.

- 300 random books, most of them marked, and their 9,000 drafts. A separate script checked who knew
  what against "What really happened", and worked out each handover, surprise and chart. It also
  compared the open book, "Your edition" and the download. Nothing differed.
- Following hints to a win in six books, odd and very long addresses, double clicks, the pencil by
  keyboard, and 900 random clicks with Back and Forward. Nothing panicked.
- Two tabs, a tab with the release before the pencil, full storage and a save cut short.
- 250 random pages at each of ten widths, from 320 to 1920, for overlaps and sideways scrolling.

### Bugs

1. **A saved half-told book can't be reopened if its commission isn't offered.**
   - Input: open `?village=3&commission=truth&told=bbbm&page=4`, as from a friend's link or by changing
     the village in the address. Cut passage 1, go to the title page, and click Nothing but the Truth.
   - Right: the bookmark opens the book, as any other does. README.md says that the last half-told book
     is kept and that a marked book can win. This one can: told=bbrmbm with marks=41 is "Earned".
   - Seen: the card says "At chapter 5, 1 mark", but the click does nothing, and nothing else on the
     title page leads to the book.
2. **On a phone 320 wide, the buttons for recasting a chapter run off the screen.**
   - Input: at 320 by 568, open `?village=1&commission=mercy&told=bbbbrb&page=6`, and pick Aldous.
   - Right: both buttons are in view with no sideways scrolling, as they are before he's picked. The
     page is meant for phones, and its tests hold the title page and the pencil to this width.
   - Seen: the page grows to 344 wide, and "Read the review" runs past the right edge. Only the top
     9 pixels of it and of "Let Aldous tell it instead" stay on the screen. At 360 wide they fit.

### For the owner to decide

README.md gives each of these as a choice, but each could hurt a player.

1. **Should a handover bring back what was just struck from its chapter?** In village 1 with
   told=fgbbrb, Nell's chapter 2 hands over on the flood mark. Cut its passage 1 (marks=21), "Jory
   fetches the midwife through the fog", and her opening now ends with those very words, in the
   download too. The open book shows them ruled through beside it. That follows the handovers' ticket,
   and the reader isn't moved, but it looks as if the cut failed. It happened for 17 of 488 random marks.
2. **Is it all right that a tab from before the pencil can take away a marked win?** Earn Forgive the
   Builder in village 1 with told=bbbbrb and marks=43. Then cast one chapter of village 2 in such a tab.
   Village 1 keeps its seal, but its only link is now to the unmarked book, "returned". There's no
   warning, and the rule that a saved winner can always be opened is broken.
3. **Should one click on a friend's link replace a half-told book without asking?** With five chapters
   and three marks saved for Forgive the Builder, open its told=f and let Nell tell chapter 1. The
   bookmark is now that one-chapter book, and Back doesn't restore the old one.

## 2027-01-08, a second look, at ff21504

Three small bugs in how the page is shown, and no wrong count, hint, answer or review. The code is as
it was for the review above, so its bugs and questions still stand.

### What I tried

It was on the built page in Chromium, except where it says otherwise.

- A separate model of the narrators and the reader, against the title page's counts in 40 villages,
  240 hints with and without marks, and 1,170 answers in the pencil's dialog. Nothing differed.
- All 9,999 villages, by calling the rules from a throwaway program. Each offers at least three
  commissions. In 199,980 random books, the review's suspect, side and count of surprises agreed with
  the model, and nothing panicked. For 100 of them I checked that the page prints the same review.
- Reading all 55 scenes and 30 openings, sorting "What really happened", and printing an edition.
- Saves in the three oldest formats, blocked storage, and coming Back after another tab has saved.
- A site in a folder, copying a link over plain HTTP, a slow processor, and about 100 villages in a row.
- A whole game by keyboard and one by touch, double taps, a phone on its side, large type, dark mode
  and high contrast.

### Bugs

1. **An old hint stays up beside a new one that contradicts it, and covers the pencil.**
   - Input: at 1280 by 800, open `?village=1&commission=mercy&told=bbbbrb&marks=43&page=4`. Ask for a
     hint, rub out the mark, and ask again within eight seconds.
   - Right: only the hint for the book as it is now, since the book no longer wins.
   - Seen: "It can't be done as it stands" and, under it, "You've earned it. Don't change a word."
     The old one lies over "Use the blue pencil" and takes its click. With the pointer left there,
     both were still up 15 seconds later.
2. **In a dark high-contrast theme, the river chart's numbers for suspicion can't be read.**
   - Input: with `forced-colors: active` and a dark scheme, which I emulated, open
     `?village=1&commission=mercy&told=bbbmrb&page=4`.
   - Right: the numbers can be read, as the chapter and the margin can. They're the only place that
     shows each person's total, and one term asks for "just one person by 3 or more".
   - Seen: they're #2b2421 on black, a contrast of about 1.4 to 1. The names and "watched" are dim too.
3. **In a narrow window, the keyboard's focus on the pencil is hidden behind the faces.**
   - Input: at 600 by 700 or 390 by 844, open `?village=1&commission=mercy&told=bbb&page=3`, and press
     Tab ten times.
   - Right: "Use the blue pencil" is in view when it has the focus, as it is at 683 wide. The pencil is
     meant to work by keyboard alone.
   - Seen: it has the focus, but lies wholly under the row of witnesses, so nothing shows where the
     focus is.

### For the owner to decide

1. **Should Back put the saved book back too?** README.md says that it doesn't, but the page looks as
   if it had. In village 1, open Forgive the Builder with told=bbbbr, and cut passage 3 of chapter 4.
   Let Nell tell that chapter, and press Back, which shows Maren's chapter and its mark again. Leave
   now, and the bookmark opens Nell's version, without the mark. Finish the book instead, and the card
   still says "At chapter 6", for the version that was undone.
2. **Is it all right that the title page gives away whether Maren did it?** Forgive the Builder is
   easiest where she's the culprit. She is in 210 of the 220 villages where its card counts 2,000
   editions or more, such as village 9. She is in only 16 of the 4,056 where it says "Hard" or isn't
   offered, such as village 6. Unlike a hint, nobody asks to see this, and README.md doesn't list it
   among the clues.
