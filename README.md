# Whose Side of the Bridge

A village's bridge fell. You can't change what happened, but you choose which of five witnesses
tells each of six chapters, and a reader in the margin decides whom to blame and whom to love.

Take a commission on the title page, such as forgiveness for the builder. In each chapter, pick a
face to see that witness's draft and drawing, and let one of them tell it. You can recast any
chapter, or ask for a hint. At the end come the reader's review, your edition to link to or
download, and what really happened. There are 9,999 villages. They share a cast and 55 written
scenes, and each generates its own culprit, events, witnesses, gossip and loyalties.

It's written in Stet, whose pages are experimental. It has been tried only in Chromium.

    stet run --watch    # serves it at http://127.0.0.1:8080, with Node 22.15 or later
    stet prove          # proves the claims
    stet test           # runs the tests, a few of which need Chromium
    stet release        # writes the site to site/dist

## The rules that it keeps

The proofs are about the code in site/src/rules, for calls that return.

**A narrator reports only what they witnessed, or had been told by that chapter.** It's proved that
every passage that's narrated or read is of a real event that has already happened, and that the
narrator knew it by then in the way that the passage says. It's also proved that every rumor leads
back to a witness. Which of those events they pick, that they always have one to tell, and how their
loyalties color it are only tested.

**The reader judges solely from chapters already read.** It's proved that the notes and opinions on
an edition's first chapters are those of a reader who never saw the rest. The reader's code is given
only the printed chapters, and never the village. It's only tested that looking at a draft tells the
reader nothing, and that the review cites only what was read.

**A revelation is a surprise once, and only if no earlier chapter disclosed it.** It's proved that
the reader makes one note on each passage that they're given, that a note is a surprise exactly when
it's on a revelation that no earlier note was on, and so that no scene surprises twice. That the
reader is given each chapter whole is only tested.

**The events never change.** A village is made from its number alone, and the compiler lets no other
module write to it. That the same number gives the same village is tested.

The reader's scores, the commissions, the counts of winning editions, the hints, saving, and all
that the page draws are only tested. The sentences are written by hand, so no proof says that one
keeps to its scene. Tests check that no scene names a second witness, and look for words that give the
fall away early, or that the reader quotes from a telling that they didn't get.

## Choices that the brief left open

- The revelations are a private grief, the true cause, a lesser lapse, an alibi and a cover-up.
  Hearsay discloses one, so a witness who confirms it later is no surprise.
- Narrators leave things out and add their opinions, but never invent an event.
- The page reads all 15,625 editions of a village, which takes about a third of a second, and
  doesn't offer a commission that none of them earns.
- The edition is kept in the address. The browser's storage has only the commissions that were
  earned and the books left half told. A change to how villages are generated would change what old
  links show.

## The code

| In site/src | What it has |
|-|-|
| rules/ | Villages, narration, the reader and the commissions, with no vars or views |
| words/ | The scenes, the narrators' voices, the margin notes and the review |
| art/ | The SVG: faces, the valley, the vignettes and the river chart |
| screens/ | The title page, the open book and the ending |
| place.stet, shelf.stet | The address, and what's saved |

The page uses Stet's look, tabs, dialog, toasts and data table. It leaves out tooltips, since every
label is in plain view, and shortcuts, since the tabs' arrow keys
already move among the witnesses.
