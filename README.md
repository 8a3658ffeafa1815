# Whose Side of the Bridge

A village's bridge fell. You can't change what happened, but you choose which of five witnesses
tells each of six chapters, and a reader in the margin decides whom to blame and whom to love.

Take a commission on the title page, such as forgiveness for the builder. In each chapter, pick a
face to see that witness's draft and drawing, and let one of them tell it. You can recast any
chapter, mark it with the blue pencil, or ask for a hint. At the end come the reader's review, your
edition to link to or download, and what really happened. There are 9,999 villages. They share a cast
and 55 written scenes, and each generates its own culprit, events, witnesses, gossip and loyalties.

It's written in Stet, whose pages are experimental. It has been tried only in Chromium.

    stet run --watch    # serves it at http://127.0.0.1:8080, with Node 22.15 or later
    stet prove          # proves the claims
    stet test           # runs the tests, a few of which need Chromium
    stet test --scripts # also measures the built site in high-contrast themes
    stet release        # writes the site to site/dist

## The blue pencil

- A book may have three marks, one at most in a chapter, and only in a chapter that has a narrator.
- A *cut* strikes one passage, and the rest close up. A *question* strikes one, and puts in its place
  the narrator's answer about one of the five. Neither can strike the opening or an only passage.
- The answer is the most pressing thing about that person that the narrator knows, would tell in that
  chapter, and left out of the unmarked draft. If there's none, they have "nothing more to tell",
  whether they're ignorant or hiding something.
- The struck gist stays on the open book. The finished one reads as if the draft had never had that
  passage. A mark can be rubbed out, and recasting a chapter rubs out its mark alone.
- `marks=33.41r` in the address cuts passage 3 of chapter 3, and replaces passage 1 of chapter 4 with
  the answer about the reeve. Numbers are the unmarked draft's. Entries are read from the left, and a
  malformed or forbidden one is skipped, but a question with no answer becomes a cut.
- Making or rubbing out a mark saves as casting does. A winner never displaces one with fewer marks,
  but is listed after it, as the last book finished.
- A hint never proposes a mark. It keeps the player's marks and those chapters' narrators, and if no
  such edition wins, it says to rub out the mark in the latest chapter. The title page counts and
  offers commissions by unmarked editions.

## Handovers

- If a chapter's narrator didn't tell the chapter before, its opening ends with a *handover*: one
  sentence in their own voice, with the gist of one passage of that chapter, word for word.
- It takes up the last passage that will do, of that chapter as it's printed. If none will, the
  opening stays as it is.
- A passage won't do if it's about the new narrator, or if their own chapter, as marked, prints it.
  The rules for all that a narrator says hold here too. So it won't do if they hadn't seen it or been
  told of it by their chapter, or if it's something they'd hide until the inquest. Being in the chapter
  before doesn't count as being told. If they only heard of it, the handover says from whom.
- A handover isn't a passage. It has no number, slip, note or drawing, can't be struck, and doesn't
  move the reader.
- It's worked out from the narrators and the marks, so it's in no address or save. Each draft shows
  the one that it would have, and the open book, the finished edition and the download agree.
- On a wide screen, the open book sets a chapter with a handover as closely as one with an answer. It
  may still scroll.

## On the screen

These are only tested.

- A hint that's on the screen is about the book that's on the screen. There's one at most, and asking
  again replaces it. It goes when a narrator or a mark changes, by Back or Forward too, or the book is
  left. Otherwise it stays for eight seconds, or while the pointer is on it, whichever chapter or
  draft is open. hints.tests checks it after each of many random moves.
- Every saved book that the title page shows can be opened from it. So a card that no unmarked edition
  earns still says so, but is open for as long as it has a bookmark.
- From 320 wide up, the page doesn't scroll sideways, and both buttons at the foot are wholly on the
  screen, whoever is picked. On a short screen the foot lies over the picture, or even the faces, until
  the page is scrolled.
- A button or link that's reached by Tab or Shift+Tab is wholly in view, clear of the faces and of the
  foot. On a phone, though, a hint lies over "Ask for a hint" and "How it works" until it goes.
  window.tests measures this rule and the one before, in eleven sizes of window.
- In a dark or a light high-contrast theme, the river chart's words and numbers have a contrast of at
  least 4.5 to 1. test/high_contrast.mjs measures them in Chromium's own two themes, along with the
  other words of the title page, the open book and the review.

## The rules that it keeps

The proofs hold for every village and edition, though they don't rule out a crash. They're about
*passages*: which scene is told, how the narrator knows of it, and in what tone. Two chapters *read
alike* if they have the same narrator and the same passages.

No proof covers these, so under every rule below they're only tested:
- what the hand-written sentences mean, in the openings, the scenes, the margin and the review
- that the page and the download show what the rules worked out, and in the right place
- reading a book from its address, and storing it in the browser
- counting a book's marks, and judging whether it earns its commission

**A narrator reports only what they witnessed, or had been told by that chapter.**
- Proved: every passage, even an answer, is of a real event. The narrator had seen it or been told of
  it by then, just as the passage says. Hearsay names its teller, and leads back to a witness.
- Proved: no chapter is empty, and a draft has three passages unless the narrator has less to tell.
  A passage is fond exactly when the narrator loves the person in it, and harsh when they resent them.
- Proved: until the inquest, no passage has its narrator's own guilt or grief, a friend's guilt, or an
  enemy's grief or alibi. They may still tell a neighbor, whose chapter may have it.
- Proved: an answer is about the person who was named, and isn't in the unmarked draft. There's no
  answer only if that draft has all that the narrator would tell of them.
- Only tested: which things a narrator picks, in what order, and that they pick none twice.

**A handover takes up only a passage that the chapter before prints.**
- Proved: only a new narrator has a handover. It's on the last printed passage that will do, by the
  rules under "Handovers", and it's missing only if none will. So the reader has already read of it.
- Proved: its narrator had seen it or been told of it by then, and before the inquest it's nothing that
  they'd hide. Its sentence has the scene's gist, and names the teller of hearsay.
- Only tested: that the five word it differently.

**A struck passage leaves no trace in the reader or the finished text.**
- This means that the book is as if that draft had never had the passage. Another chapter may still
  tell the same scene. If the chapter before does, the marked chapter's own handover may repeat the
  struck gist, word for word.
- Proved: a marked chapter is its draft without the struck passage, and with any answer in its place.
  An unmarked one is its draft. What was struck makes no difference to the reader or to a handover,
  so long as the chapters read alike.
- Proved: a mark is made exactly when the rules under "The blue pencil" allow it. Making one, rubbing
  one out or recasting a chapter leaves every other chapter's narrator and mark as they were.
- Only tested: that "nothing more to tell" always looks the same.

**The reader judges solely from chapters already read.**
- Proved: the reader reacts once to each printed passage, in order, and knows of no other scene.
  Later chapters never change how they took an earlier one, or what they thought at its end. Two books
  whose chapters read alike leave the reader thinking the same, whoever is really to blame in each.
- Only tested: how much a passage moves the reader, that looking at a draft tells them nothing, and
  that they blame nobody before the fall.
- Only tested: the reader's own words. The margin has no hindsight, and the review agrees with it and
  cites only what was read.

**A revelation is a surprise once, and only if no earlier chapter disclosed it.**
- Proved: a passage is a surprise exactly when it's a revelation that the book hasn't printed before.
  So no scene surprises twice.
- Only tested: that no other scene's words have let the secret out.

**Until a book is finished, its ticks say nothing of the culprit that its chapters haven't printed.**
- Proved: if an unfinished book's narrators and marks give chapters that read alike in two villages, a
  term gets the same tick in both, whoever is really to blame in each.
- Proved: "blames the culprit" and "guesses wrong after chapter 5" are undecided until all six
  chapters have narrators, and no other term ever is. A term such as "blames Maren" is unmet until
  five do.
- The rule covers only the ticks. A hint, or the slip of a draft or an answer, can give the player a
  clue. So does A Convenient Villain, which names someone innocent. So can the title page's counts of
  winning editions: Forgive the Builder tends to be easiest where Maren is the culprit.

**The events never change.**
- The compiler sees to it that no other module writes to a village.
- Only tested: all 9,999 villages, and each one's thirty drafts, match fingerprints of what was first
  published. Links are tested to lead back to the place that they were made from, and the page to
  open the village that's named, on a few numbers.

**The sentences** are tested, in every wording, against lists of phrases in site/src/words:

| Tests | What they look for |
|-|-|
| prose.tests | Hearsay that's put as something seen, or the other way about |
| spoilers.tests | An opening, a handover, a paragraph or a note that speaks of a later chapter, or of blame before the fall |
| telltales.tests | An opening, a handover's own words, or one scene's words, that give another scene away |
| script.tests | A second witness's name, a note or gist with a detail that one telling lacks, a note that answers an errand, or a scene that fills the night of the fall |
| manuscript.tests | Spoilers and telltales in whole books, with their margins |

A paraphrase can get past any list. So proofread.tests fails whenever a scene's or a narrator's
sentences change, or a scene's prop, or what the reader says of a thousand sample books. It says what
to read them for before you record the new fingerprint.

**Once a winning book is saved, the title page always has one for that commission.**
- Proved: a new winner becomes its commission's only listed book, unless a winner with fewer marks is
  listed, and then it comes second. A book that loses never displaces the first winner, even in an old
  save. The last finished book is listed too, and no book is listed twice.
- Proved: the book that was just changed is kept, as the last one finished or half told. A half-told
  book never displaces a finished one, and finishing a book removes no bookmark but its own. What's
  earned stays earned.
- Only tested: that opening a link saves nothing.
- The rule doesn't hold against a tab that still runs the release before the pencil. When that saves,
  every saved book loses its marks, and one that won by them no longer wins.

The counts of winning editions, the hints and the slips are only tested. printing.tests reads back the
prose and the drawing of every draft of two villages. In Chromium, banks.tests checks that each face on
the river chart has a lane to itself, and pencil.tests and handovers.tests measure the open book.

## Choices that the brief left open

- The revelations are a private grief, the true cause, a lesser lapse, an alibi and a cover-up.
  Hearsay discloses one, so a witness who confirms it later is no surprise.
- Narrators leave things out and add their opinions, but never invent an event. The weather, the
  state of the bridge and Wil's death are common knowledge once they've happened.
- A friend may gossip about what they'd never print. In village 2, Bess's fifth chapter has Jory's
  lapse from Aldous, who loves him.
- Witnesses are drawn by lot, so one may see things in two places on one night.
- The reader first learns of the fall in chapter 5. Until then they have only misgivings, and watch a
  suspect, but blame nobody.
- The ticks follow the whole edition, whichever page is open. The reader never sees them.
- An alibi explains an errand without retelling it, since its narrator may not know of the errand.
- The page reads all 15,625 unmarked editions of a village, which takes about a third of a second, and
  doesn't offer a new book for a commission that none of them earns.
- The edition is kept in the address. For each commission of each village, the browser's storage has
  whether it was earned, the last book left half told, the last one finished and the last one that
  earned it with the fewest marks. So a newer book replaces the older, and Back doesn't undo that.
- "Your editions" links to that winner and to the last finished book, each as "earned" or "returned".
  An old save's finished book counts as its winner if it earns the commission.
- The struck gist is in the margin beside the chapter's heading, or above it on a phone, so that it
  adds no height to the open book. A chapter with an answer is set closer on a wide screen, but a very
  long answer can still run past the window, as a long draft does.
- A handover goes by what's printed. So if a scene is struck from one chapter while the chapter before
  still prints it, the handover may take it up, just as if the draft had never had it.
- The finished edition sets every chapter alike, with or without an answer or a handover.
- A link lists its marks by chapter, and has no `marks` if there are none. A half-told book's
  bookmark shows its count of marks too.
- A tab that still runs the release before the pencil can read a new save, but drops its marks when
  it next saves.
- A change to how villages are generated would change what old links show, so the tests refuse one.

## The code

| In site/src | What it has |
|-|-|
| rules/ | Villages, narration, the pencil, handovers, the reader and the commissions, with no vars or views |
| words/ | The scenes, the narrators' voices, the margin notes and the review |
| art/ | The SVG: faces, the valley, the vignettes and the river chart |
| screens/ | The title page, the open book and the ending |
| place.stet, shelf.stet | The address, and what's saved |

The page uses Stet's look, tabs, dialog, toasts, icons and data table. It leaves out tooltips, since
every label is in plain view, and shortcuts, since the tabs' arrow keys already move among the
witnesses. The pencil opens a dialog and not a menu, since it shows a passage and five slips at once.
"Your editions" is a plain list of links, with nothing to sort or search.
