// Which draft the open book shows, and whether it's the one in the edition.
import ../rules/editing { Edition }
import ../rules/pencil { Choice }
import ../rules/story { Chapter, Person }

// Whom the edition gives the chapter to: nobody yet, this draft's narrator, or another.
pub type Status = untold | told | told_by_another

pub data OpenDraft { chapter: Chapter, choice: Choice, status: Status }

// If no face has been picked, it's the draft that's in the edition, or else Maren's.
pub fn OpenDraft.new(edition: Edition, chapter: Chapter, picked: Person?) -> OpenDraft {
  (choice, status) = match edition.get(chapter - 1) {
    none => (Choice { narrator: picked else :builder }, Status.untold)
    // A mark belongs to the draft that it was made on, so another narrator's has none.
    some(cast) if picked is some(narrator) and narrator != cast.narrator =>
      (Choice { narrator }, Status.told_by_another)
    some(cast) => (cast, Status.told)
  }

  OpenDraft { chapter, choice, status }
}

pub fn OpenDraft.is_told(self) -> Bool { @status == :told }

// The reader gets a draft once it's told. On turning back, they're shown as they were then, with no
// word of the later chapters.
pub fn OpenDraft.chapters_read(self) -> Int {
  if @is_told() { @chapter } else { @chapter - 1 }
}
