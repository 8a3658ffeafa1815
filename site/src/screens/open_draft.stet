// Which draft the open book shows, and whether it's the one in the edition.
import ../rules/editing { Edition }
import ../rules/pencil { Choice }
import ../rules/story { Chapter, Person }

// Whom the edition gives the chapter to: nobody yet, this draft's narrator, or another.
pub type Status = untold | told | told_by_another

pub data OpenDraft { chapter: Chapter, choice: Choice, status: Status }

// If no face has been picked, it's the draft that's in the edition, or else Maren's.
pub fn OpenDraft.new(edition: Edition, chapter: Chapter, picked: Person?) -> OpenDraft {
  choice = edition.get(chapter - 1) else {
    return OpenDraft { chapter, choice: Choice { narrator: picked else :builder }, status: :untold }
  }

  // A mark belongs to the draft that it was made on, so another's has none.
  if picked is some(narrator) and narrator != choice.narrator {
    return OpenDraft { chapter, choice: Choice { narrator }, status: :told_by_another }
  }

  OpenDraft { chapter, choice, status: :told }
}

pub fn OpenDraft.is_told(self) -> Bool { @status == :told }

// The reader gets a draft once it's told. On turning back, they're shown as they were then, with no
// word of the later chapters.
pub fn OpenDraft.chapters_read(self) -> Int { if @is_told() { @chapter } else { @chapter - 1 } }
