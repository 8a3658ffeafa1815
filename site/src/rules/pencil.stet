// The editor's blue pencil, and what one of its marks does to a chapter.
import ./narration { answer, narrate }
import ./story { Account, Chapter, Person }
import ./village { Village }

pub type Position = Int where 0 <= it < narration.passages_in_a_chapter

// A mark strikes the passage at this position of the unmarked draft. If it asks about someone it's
// a question, and otherwise it's a cut.
pub data Mark { position: Position, about: Person? = none }

// What the editor has decided about one chapter.
pub data Choice { narrator: Person, mark: Mark? = none }

// A chapter's only passage can't be struck.
pub fn can_strike(draft: Account, position: Position) -> Bool {
  draft.passages.size > 1 and position < draft.passages.size
}

// The chapter as it goes to the reader. Nothing in it says that it was marked.
pub fn printed(village: Village, choice: Choice, chapter: Chapter) -> Account {
  claim result.narrator == choice.narrator and result.chapter == chapter
  claim if choice.mark is none { result == narrate(village, choice.narrator, chapter) }

  // The struck passage goes, any answer takes its place, and the others stay as they were.
  spec draft = narrate(village, choice.narrator, chapter).passages
  claim if choice.mark is some(mark) and mark.position < draft.size and draft.size > 1 {
    if mark.about is some(about)
        and answer(village, choice.narrator, chapter, about) is some(reply) {
      result.passages == draft[..mark.position] + [reply] + draft[mark.position + 1..]
    } else {
      result.passages == draft[..mark.position] + draft[mark.position + 1..]
    }
  }

  // No mark empties a chapter, or puts in it what the narrator didn't know or wouldn't say. The 3
  // is written out, so that the proof fails if passages_in_a_chapter is too large.
  claim 1 <= result.passages.size <= 3
  claim every passage in result.passages {
    narration.is_honest(passage, village, choice.narrator, chapter)
      and narration.is_in_character(passage, village, choice.narrator)
      and (chapter == story.inquest
        or not narration.would_hide(passage.scene, village, choice.narrator))
  }

  var account = narrate(village, choice.narrator, chapter)
  mark = choice.mark else return account
  if not can_strike(account, mark.position) { return account }
  if mark.about is some(about) and answer(village, choice.narrator, chapter, about) is some(reply) {
    account.passages[mark.position] = reply
  } else {
    _ = account.passages.remove(mark.position)
  }

  account
}
