# Whose Side of the Bridge

This is a game about how the teller changes a story. A village's bridge fell, and you can't change
what happened. You're the editor: you choose which of five witnesses tells each of six chapters, and a
reader in the margin decides whom to blame and whom to love. You win by getting the response that a
publisher has asked for.

There are 9,999 villages. They share a cast and 55 written scenes, and each generates its own culprit,
events, witnesses, gossip and loyalties.

## Running it

The game is a web page with no server. It's written in Stet, whose pages are experimental, and it has
been tried only in Chromium. Run these from the top of the project, with Node 22.15 or later.

    stet run --watch    # serves it at http://127.0.0.1:8080
    stet prove          # proves the claims
    stet test           # runs the tests, some of which need Chromium
    stet test --scripts # also measures the built site in high-contrast themes
    stet release        # writes the site to site/dist

## Playing it

Take a commission on the title page, and the book opens. In each chapter, pick a face to see that
witness's draft and drawing, and let one of them tell it. You can go back and *recast* a chapter by
giving it to someone else, mark it with the blue pencil, or ask for a hint. At the end come the
reader's review, your edition to link to or download, and what really happened.

### A first game

1. Open http://127.0.0.1:8080 with nothing saved. It's the title page of village 1, Alderford.
2. Click "Forgive the Builder".
3. Pick Maren's face, press "Let Maren tell it", and then press "Next chapter".
4. In the same way, give chapter 2 to Maren, chapter 3 to Jory, and chapters 4 and 5 to Aldous.
5. Give chapter 6 to Maren, and press "Read the review".

The cover says "Maren’s Side", the review is headed "I blame Maren, and I forgive her", and the stamp
says "Earned". The address now ends with `?village=1&commission=mercy&told=bbfrrb&page=7`. The first
test in site/src/ending.tests plays this game.

### The words that it uses

- The five *witnesses* are Maren the builder, Aldous the reeve, Bess the miller, Jory the ferryman
  and Nell the goose girl. The one who tells a chapter is its *narrator*.
- A *scene* is one thing that one of them did, and its *gist* is a summary in one line, such as "Bess
  feeds the masons".
- A *draft* is a chapter as one witness would tell it. It has an *opening*, and then *passages*, each
  of which tells one scene. The bridge falls in chapter 5, and chapter 6 is the *inquest*.
- A *slip* lies beside each passage of a draft that the reader hasn't seen. It has the gist, how the
  narrator knows of it, and what it would do to the reader. Once the draft is told, the reader's
  *note* takes its place.
- A *mark* is a change that you make to a chapter with the blue pencil.
- An *edition* is your narrators so far, with your marks. The page also calls it a book. An *unmarked
  edition* has no marks, so a village has 15,625 finished ones, one for each way to pick six narrators.
- A *commission* is the publisher's request, and is made of *terms*. A *tick* beside each term says
  whether it's met, unmet or undecided.
- The *open book* is the screen where you compare drafts. Its *river chart* shows the reader's
  suspicion and sympathy, and its *foot* has the buttons for telling a chapter and going on.

### The six commissions

A finished edition *earns* its commission, and is a *winner*, if the reader meets every term.
Otherwise it's *returned*.

| Commission | In the address | It needs a reader who |
|-|-|-|
| Forgive the Builder | `mercy` | blames Maren, and takes her side |
| Nothing but the Truth | `truth` | gets the true cause from a witness, blames the culprit, and suspects just one person by 3 or more |
| The Last-Page Twist | `twist` | guesses wrong after chapter 5, first hears the cause in chapter 6, and blames the culprit |
| A Convenient Villain | `whitewash` | blames an innocent person whom it names, and never hears the true cause |
| An Elegy for Everyone | `elegy` | gets the true cause from a witness, and has sympathy of +3 or more for all five |
| The Page-Turner | `sensation` | is surprised at least seven times, and hears all five narrators |

## What's proved, and what's only tested

Each of the rules below is given once, under its subject. A rule is proved only if it's in a list
headed **Proved**. The proofs hold for every village and edition, though they don't rule out a crash.

They're about passages: which scene is told, how the narrator knows of it, and in what tone. Two
chapters *read alike* if they have the same narrator and the same passages. No proof covers the
following, so under every rule these are only tested:

- what the hand-written sentences mean, in the openings, the scenes, the margin and the review
- that the page and the download show what the rules worked out, and in the right place
- reading an edition from its address, and storing it in the browser
- counting an edition's marks, and judging whether it earns its commission
- the counts of winning editions, the hints and the slips

## The rules

### The events never change

The compiler sees to it that no other module writes to a village. Witnesses are drawn by lot, so one
may see things in two places on one night.

**Only tested**
- All 9,999 villages, and each one's thirty drafts, match fingerprints of what was first published.
  Any change to how they're generated would change what old links show, so the tests refuse it.

### A narrator reports only what they witnessed, or had been told by that chapter

Narrators leave things out and add their opinions, but never invent an event. The weather, the state
of the bridge and the death of Wil the carter are common knowledge once they've happened. An alibi
explains a suspicious errand without retelling it, since its narrator may not know of the errand.

**Proved**
- Every passage, even one that the pencil brings in, is of a real event. The narrator had seen it or
  been told of it by then, just as the passage says. Hearsay names its teller, and leads back to a
  witness.
- No chapter is empty, and a draft has three passages unless the narrator has less to tell.
- A passage is fond exactly when the narrator loves the person in it, and harsh when they resent them.
- Until the inquest, no passage has what its narrator would *hide*: their own guilt or grief, a
  friend's guilt, or an enemy's grief or alibi.

They may still gossip about it to a neighbor, whose chapter may have it. In village 2, Bess's fifth
chapter has Jory's lapse from Aldous, who loves him.

**Only tested**
- Narrators pick the most pressing things, end with the most pressing of all, and pick none twice.

### The reader judges solely from chapters already read

**Proved**
- The reader reacts once to each printed passage, in order, and knows of no other scene.
- Later chapters never change how they took an earlier one, or what they thought at its end.
- Two editions whose chapters read alike leave the reader thinking the same, whoever is really to
  blame in each, and whatever was struck from either.

**Only tested**
- How much a passage moves the reader is tested by examples. Looking at a draft tells them nothing.
- The reader first learns of the fall in chapter 5. Until then they have only misgivings, and watch a
  suspect, but blame nobody.
- The margin has no hindsight, and the review agrees with it and cites only what was read.

### A revelation is a surprise once, and only if no earlier chapter disclosed it

The *revelations* are a private grief, the true cause, a lesser lapse, an alibi and a cover-up.

**Proved**
- A passage is a surprise exactly when it's a revelation that the edition hasn't printed before. So no
  scene surprises twice. Hearsay counts, so a witness who confirms it later is no surprise.

**Only tested**
- No other scene's words let the secret out.

### The blue pencil

A mark strikes one passage, and never the opening. It's a *cut*, or else a *question* about one of the
five.

**Proved**
- A mark is made exactly when the edition has fewer than three, and the chapter has a narrator, has no
  mark yet, and has that passage and at least one other. A question with no answer becomes a cut.
- After a cut, the other passages close up. After a question, the narrator's *answer* takes the struck
  passage's place. A chapter with no mark is its draft.
- An answer is about the person who was named, and isn't in the unmarked draft. There's no answer only
  if that draft has all that the narrator would tell of them.
- A mark can be rubbed out, and recasting a chapter rubs out its mark. Making a mark, rubbing one out
  or recasting a chapter leaves every other chapter's narrator and mark as they were.

**Only tested**
- The answer is the most pressing thing about that person that the narrator knows, would tell in that
  chapter, and left out. If there's none, they have "nothing more to tell", which looks the same
  whether they're ignorant or hiding something.
- The struck gist stays on the open book. It's in the margin beside the chapter's heading, so that it
  adds no height, or above the heading on a phone.
- A struck passage leaves no trace in the finished text, which reads as if that draft had never had
  it. Another chapter may still tell the same scene.

### A handover takes up only a passage that the chapter before prints

A *handover* is one sentence that ends a new narrator's opening, in their own voice, and picks up
something from the chapter before. It isn't a passage, so it has no number, slip, note or drawing, and
can't be struck. It never reaches the reader, who is given only the passages. It's worked out from the
narrators and the marks, so it's in no address or save.

**Proved**
- A chapter has a handover only if its narrator didn't tell the chapter before. It takes up the last
  passage that will do, of that chapter as it's printed, so the reader has already read of it. It's
  missing only if none will do.
- A passage will do unless it's about the new narrator, or their own chapter, as marked, prints it, or
  they hadn't seen it or been told of it by their chapter, or they'd hide it and the inquest is still
  to come. Being in the chapter before doesn't count as being told.
- The sentence has the scene's gist, word for word. If they only heard of it, it says from whom.
- What was struck makes no difference to a handover, so long as the two chapters read alike.

So if a scene is struck from a chapter while the chapter before still prints it, the marked chapter's
own handover may repeat the struck gist.

**Only tested**
- The five word their handovers differently.
- Each draft shows the handover that it would have, and the open book, the finished edition and the
  download agree.

### Until an edition is finished, its ticks say nothing of the culprit that it hasn't printed

The ticks follow the whole edition, whichever page is open. The reader never sees them.

**Proved**
- If an unfinished edition gives chapters that read alike in two villages, a term gets the same tick
  in both, whoever is really to blame in each.
- "Blames the culprit" and "guesses wrong after chapter 5" are undecided until all six chapters have
  narrators, and no other term ever is. A term such as "blames Maren" is unmet until five do.

This rule covers only the ticks. A hint, or the slip of a draft or an answer, can give the player a
clue. So does A Convenient Villain, which names someone innocent. So can the title page's counts of
winning editions, since Forgive the Builder tends to be easiest where Maren is the culprit.

### The title page's offers, and hints

**Only tested**
- The title page reads all of a village's unmarked editions, which takes about a third of a second,
  and each commission's card counts those that earn it. If none does, the card says so, and doesn't
  offer a new edition.
- A hint never proposes a mark. It keeps the player's marks and those chapters' narrators, and if no
  such edition wins, it says to rub out the mark in the latest chapter.
- A hint that's on the screen is about the edition that's on the screen. There's one at most, and
  asking again replaces it. It goes when a narrator or a mark changes, by Back or Forward too, or the
  book is left. Otherwise it stays for eight seconds, or while the pointer is on it, whichever chapter
  or draft is open.

### The edition is kept in the address

**Only tested**
- A link leads back to the place that it was made from, and opens the village that it names. In
  `told`, each narrator is b, r, m, f or g, for builder, reeve, miller, ferryman or girl.
- `marks=33.41r` cuts passage 3 of chapter 3, and replaces passage 1 of chapter 4 with the answer
  about the reeve. The numbers are the unmarked draft's. Entries are read from the left, and a
  malformed or forbidden one is skipped.
- A link lists its marks by chapter, and has no `marks` if there are none.

### Once a winner is saved, the title page always has one for that commission

For each commission of each village, the browser keeps whether it was earned, one half-told edition,
one finished edition and one winner. The card shows the first as a *seal* and the second as a
*bookmark*, with its count of marks. "Your editions" links to the other two, each as "earned" or
"returned".

**Proved**
- The edition that was just changed is kept, as the last one finished or the last one half told. A
  half-told one never displaces a finished one, and finishing one removes no bookmark but its own.
- A new winner becomes its commission's only listed edition, unless a winner with fewer marks is
  listed, and then it comes second. An edition that loses never displaces the first winner, even in an
  old save.
- The last finished edition is always listed, and none is listed twice.
- What's earned stays earned.

**Only tested**
- Telling or recasting a chapter saves, and so does making or rubbing out a mark. Opening a link saves
  nothing, and Back doesn't undo a save.
- Every saved edition that the title page shows can be opened from it. So a card that isn't offered
  is open for as long as it has a bookmark.
- Every older form of save still opens, and site/src/shelf.stet lists them. If one has no winner, its
  finished edition counts as the winner if it earns the commission.

This rule doesn't hold against a tab that still runs the release before the pencil. Such a tab can
read a new save, but when it next saves, every saved edition loses its marks, and one that won by them
no longer wins.

### On the screen

**Only tested**
- From 320 wide up, the page doesn't scroll sideways, and both buttons at the foot are wholly on the
  screen, whoever is picked. On a short screen the foot lies over the picture, or even the faces, until
  the page is scrolled.
- A button or link that's reached by Tab or Shift+Tab is wholly in view, clear of the faces and of the
  foot. On a phone, though, a hint lies over "Ask for a hint" and "How it works" until it goes.
- On a wide screen, the open book sets a chapter closer if it has an answer or a handover, and by the
  same amount for either. A long one can still run past the window, as a long draft does.
- Each face on the river chart has a lane to itself.
- In a dark or a light high-contrast theme, the river chart's words and numbers have a contrast of at
  least 4.5 to 1.

The finished edition sets every chapter alike.

## The code

| In site/src | What it has |
|-|-|
| app.stet | The page, which picks a screen by the address |
| rules/ | Villages, narration, the pencil, handovers, the reader and the commissions, with no vars or views |
| words/ | The scenes, the narrators' voices, the margin notes and the review |
| art/ | The SVG: faces, the valley, the vignettes and the river chart |
| screens/ | The title page, the open book (desk.stet) and the ending |
| place.stet, shelf.stet | The address, and what's saved |
| notation.stet | How narrators and marks are written as text, for links and saves |

In the code, an `Edition` is a list with one `Choice` of narrator and mark for each chapter so far. An
`Account` is a chapter's passages, which is all that the reader gets, and a `FullChapter` adds the
handover for the player. Spec functions and slow models, such as `will_do` and `would_cite`, repeat
the code that they check on purpose. Keep them apart from it, so that one mistake can't change both.

The page uses Stet's look, tabs, dialog, toasts, icons and data table. It leaves out tooltips, since
every label is in plain view, and shortcuts, since the tabs' arrow keys already move among the
witnesses. The pencil opens a dialog and not a menu, since it shows a passage and five slips at once.
"Your editions" is a plain list of links, with nothing to sort or search.

### Where the tests are

A module's own tests lie beside it, under the same name. The tests of the page are in site/src, with
one file for each subject, and the steps that they share are in playing.tests.

| Page tests | What they cover |
|-|-|
| title_page.tests | The cards, and moving among villages |
| app.tests | The open book's drafts, slips and notes, and telling and recasting |
| brief.tests | The terms and their ticks, and the help |
| hints.tests | What a hint says and when it goes, after each of many random moves too |
| pencil.tests, handovers.tests | Marks and handovers, and the room that they take in a chapter |
| plate.tests, banks.tests | The drawing, and the river chart |
| printing.tests | The prose and the drawing of every draft of two villages, read back from the page |
| ending.tests | The review, the finished edition, its link and download, and what really happened |
| saving.tests | Bookmarks, seals, "Your editions", old saves and two tabs at once |
| window.tests | Whether each screen fits its window, and the foot and the focus in eleven sizes of window |

test/high_contrast.mjs measures the words of the river chart, the title page, the open book and the
review in Chromium's own two high-contrast themes.

The sentences are tested, in every wording, against lists of phrases in site/src/words.

| Tests | What they look for |
|-|-|
| prose.tests | Hearsay that's put as something seen, or the other way about |
| spoilers.tests | An opening, a handover, a paragraph or a note that speaks of a later chapter, or of blame before the fall |
| telltales.tests | An opening, a handover's own words, or one scene's words, that give another scene away |
| script.tests | A second witness's name, a note or gist with a detail that one telling lacks, a note that answers an errand, or a scene that fills the night of the fall |
| manuscript.tests | Spoilers and telltales in whole editions, with their margins |

A paraphrase can get past any list. So proofread.tests fails whenever a scene's or a narrator's
sentences change, or a scene's prop, or what the reader says of a thousand sample editions. It says
what to read them for before you record the new fingerprint.
