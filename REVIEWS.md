# Reviews

## 2027-01-08, at ca6981f

Two small bugs, and none in the rules for narrators, handovers, the reader or surprises.

### What I tried

All of it was on the built page, in Chromium.

- 300 random books, most of them marked, and their 9,000 drafts. A separate script checked who knew
  what against "What really happened", and worked out each handover, surprise and chart. It also
  compared the open book, "Your edition" and the download. Nothing differed.
- Following hints to a win in six books, odd and very long addresses, double clicks, the pencil by
  keyboard, and 900 random clicks with Back and Forward. Nothing panicked.
- Two tabs, a tab with the release before the pencil, full storage and a save cut short.
- 250 random pages at each of ten widths, from 320 to 1920, for overlaps and sideways scrolling.

### Bugs

1. **A saved half-told book can't be reopened if its commission isn't offered.**
   - Input: open `?village=3&commission=truth&told=bbbm&page=4`, as from a friend's link or by changing
     the village in the address. Cut passage 1, go to the title page, and click Nothing but the Truth.
   - Right: the bookmark opens the book, as any other does. README.md says that the last half-told book
     is kept and that a marked book can win. This one can: told=bbrmbm with marks=41 is "Earned".
   - Seen: the card says "At chapter 5, 1 mark", but the click does nothing, and nothing else on the
     title page leads to the book.
2. **On a phone 320 wide, the buttons for recasting a chapter run off the screen.**
   - Input: at 320 by 568, open `?village=1&commission=mercy&told=bbbbrb&page=6`, and pick Aldous.
   - Right: both buttons are in view with no sideways scrolling, as they are before he's picked. The
     page is meant for phones, and its tests hold the title page and the pencil to this width.
   - Seen: the page grows to 344 wide, and "Read the review" runs past the right edge. Only the top
     9 pixels of it and of "Let Aldous tell it instead" stay on the screen. At 360 wide they fit.

### For the owner to decide

README.md gives each of these as a choice, but each could hurt a player.

1. **Should a handover bring back what was just struck from its chapter?** In village 1 with
   told=fgbbrb, Nell's chapter 2 hands over on the flood mark. Cut its passage 1 (marks=21), "Jory
   fetches the midwife through the fog", and her opening now ends with those very words, in the
   download too. The open book shows them ruled through beside it. That follows the handovers' ticket,
   and the reader isn't moved, but it looks as if the cut failed. It happened for 17 of 488 random marks.
2. **Is it all right that a tab from before the pencil can take away a marked win?** Earn Forgive the
   Builder in village 1 with told=bbbbrb and marks=43. Then cast one chapter of village 2 in such a tab.
   Village 1 keeps its seal, but its only link is now to the unmarked book, "returned". There's no
   warning, and the rule that a saved winner can always be opened is broken.
3. **Should one click on a friend's link replace a half-told book without asking?** With five chapters
   and three marks saved for Forgive the Builder, open its told=f and let Nell tell chapter 1. The
   bookmark is now that one-chapter book, and Back doesn't restore the old one.
