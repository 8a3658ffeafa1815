// Reads a village's editions, to find those that earn each commission. The title page counts the
// unmarked ones, and a hint steers toward one that has the player's marks, if there are any.
import ./commission { Commission }
import ./editing { Narrators }
import ./pencil { Choice, printed }
import ./reader { Reader }
import ./story { Account, Chapter, Person }
import ./village { Village }

pub const edition_count = Person.all.size.pow(story.chapter_count)

pub data Advice { chapter: Chapter, narrator: Person }

pub type Survey { winners: Map<Commission, List<Narrators>> }

// It reads the editions that have just the marks of `marked_as`, under the same narrators.
pub fn Survey.new(village: Village, marked_as: [Choice] = []) -> Survey {
  drafts_by_chapter = List.filled_by(story.chapter_count, i => {
    if marked_as.get(i) is some(choice) and choice.mark is not none {
      [printed(village, choice, i + 1)]
    } else {
      Person.all.map(narrator => printed(village, Choice { narrator }, i + 1))
    }
  })

  var survey = Survey { winners: Map() }
  survey.explore(village, Reader(), drafts_by_chapter)
  survey
}

// Gives the reader each way to tell the chapters that are left.
fn Survey.explore(edit self, village: Village, reader: Reader, drafts_by_chapter: [List<Account>]) {
  drafts = drafts_by_chapter.first() else return @record(village, reader)
  for draft in drafts {
    var further = copy reader
    further.read(draft)
    @explore(village, further, drafts_by_chapter[1..])
  }
}

fn Survey.record(edit self, village: Village, reader: Reader) {
  for commission in Commission.all {
    if commission.is_earned(village, reader) {
      @winners.get_or_insert(commission, []).push(reader.narrators)
    }
  }
}

pub fn Survey.ways_to_earn(self, commission: Commission) -> Int {
  @winners.get(commission)?.size else 0
}

// The first step toward a winner that keeps as many of this edition's narrators as any does.
// Returns none if the edition has won already, or if none can.
pub fn Survey.advice(self, commission: Commission, edition: [Choice]) -> Advice? {
  winners = try @winners.get(commission)
  nearest = try winners.min_by(winner => steps_to(winner, edition).size)
  steps_to(nearest, edition).first()
}

fn steps_to(winner: Narrators, edition: [Choice]) -> List<Advice> {
  var steps = List<Advice>()
  for i, narrator in winner {
    if edition.get(i)?.narrator != narrator { steps.push(Advice { chapter: i + 1, narrator }) }
  }

  steps
}
