// What a witness puts in a chapter: the few things, of those they know, that are most on their
// mind.
import ./event { Event }
import ./story { Account, Chapter, Kind, Passage, Person, Scene, Slant, Source }
import ./village { Village }

pub const passages_in_a_chapter = 3
const weight_of_news = 5

type Candidate { passage: Passage, urgency: Int }

// Whether the passage is of a real event, which the narrator knew by then in the way that it says.
pub spec fn is_honest(
  passage: Passage,
  village: Village,
  narrator: Person,
  chapter: Chapter,
) -> Bool {
  any event in village.events {
    event.scene == passage.scene
      and event.chapter == passage.happened
      and event.is_known(narrator, chapter, passage.source)
  }
}

// Whether the passage is colored as the narrator's loyalties would have it.
pub spec fn is_in_character(passage: Passage, village: Village, narrator: Person) -> Bool {
  actor = passage.scene.actor
  (passage.slant == :own) == (actor == narrator)
    and (passage.slant == :fond) == (actor == village.loyalty(narrator).loves)
    and (passage.slant == :harsh) == (actor == village.loyalty(narrator).resents)
}

// People hide their own guilt and grief, a friend's guilt, and an enemy's excuses.
pub spec fn would_hide(scene: Scene, village: Village, narrator: Person) -> Bool {
  loyalty = village.loyalty(narrator)
  match scene.kind {
    :cause | :lapse | :cover_up => scene.actor == narrator or scene.actor == loyalty.loves
    :burden => scene.actor == narrator or scene.actor == loyalty.resents
    :alibi => scene.actor == loyalty.resents
    else => false
  }
}

// Whether the narrator knows of the event by this chapter, and is willing or sworn to tell it.
pub spec fn can_tell(event: Event, village: Village, narrator: Person, chapter: Chapter) -> Bool {
  event.source_for(narrator, chapter) is not none
    and (chapter == story.inquest or not would_hide(event.scene, village, narrator))
}

pub fn narrate(village: Village, narrator: Person, chapter: Chapter) -> Account {
  claim result.narrator == narrator and result.chapter == chapter
  claim every passage in result.passages { is_honest(passage, village, narrator, chapter) }
  claim every passage in result.passages { is_in_character(passage, village, narrator) }

  // Nobody gives away what's still to come.
  claim every passage in result.passages { passage.happened <= chapter }

  // No chapter is empty, and one is short only if the narrator has no more to tell. The 3 is
  // written out, so that the proof fails if passages_in_a_chapter is wrong.
  claim not result.passages.is_empty()
  claim result.passages.size
    == min(3, village.events.count(event => can_tell(event, village, narrator, chapter)))

  // Only the oath gets a secret out of someone who would hide it.
  claim every passage in result.passages {
    chapter == story.inquest or not would_hide(passage.scene, village, narrator)
  }

  var candidates = most_pressing_first(village, narrator, chapter)
  candidates.truncate(passages_in_a_chapter)

  // A storyteller saves the weightiest thing for last.
  candidates.reverse()
  Account { chapter, narrator, passages: candidates.map(candidate => candidate.passage) }
}

// What the narrator adds when they're asked about someone. Returns none if they have nothing more
// to tell, which doesn't say whether they're ignorant or hiding something.
pub fn answer(village: Village, narrator: Person, chapter: Chapter, about: Person) -> Passage? {
  spec told = narrate(village, narrator, chapter).passages
  claim if result is some(passage) {
    passage.scene.actor == about and every other in told { other.scene != passage.scene }
  }

  // A question gets nothing out of a narrator that a draft couldn't have had.
  claim if result is some(passage) {
    is_honest(passage, village, narrator, chapter)
      and is_in_character(passage, village, narrator)
      and (chapter == story.inquest or not would_hide(passage.scene, village, narrator))
  }

  // There's no answer only if the draft has all that they'd tell of that person.
  claim if result is none {
    every event in village.events {
      if event.scene.actor == about and can_tell(event, village, narrator, chapter) {
        any passage in told { passage.scene == event.scene }
      }
    }
  }

  draft = narrate(village, narrator, chapter)
  most_pressing_first(village, narrator, chapter)
    .first_where(candidate => {
      scene = candidate.passage.scene
      scene.actor == about and draft.passages.all(passage => passage.scene != scene)
    })?.passage
}

// How the narrator knows of the scene. Returns none if they don't, or won't speak of it yet.
pub fn source_to_cite(
  village: Village,
  narrator: Person,
  chapter: Chapter,
  scene: Scene,
) -> Source? {
  village.events
    .filter_map(event => consider(event, village, narrator, chapter))
    .first_where(candidate => candidate.passage.scene == scene)?.passage.source
}

fn most_pressing_first(village: Village, narrator: Person, chapter: Chapter) -> List<Candidate> {
  var candidates = village.events.filter_map(event => consider(event, village, narrator, chapter))
  candidates.sort_by(candidate => -candidate.urgency)
  candidates
}

// Returns none if the narrator doesn't know of the event, or won't speak of it.
fn consider(event: Event, village: Village, narrator: Person, chapter: Chapter) -> Candidate? {
  source = try event.source_for(narrator, chapter)
  slant = village.slant(narrator, event.scene.actor)
  is_secret = is_held_back(slant, event.scene.kind)
  if is_secret and chapter != story.inquest { return none }

  var urgency = gravity(event.scene.kind)
  if is_secret or is_news(event, narrator, chapter) { urgency += weight_of_news }
  if slant != :plain { urgency += 1 }
  Candidate {
    passage: Passage { scene: event.scene, happened: event.chapter, source, slant },
    urgency,
  }
}

fn is_news(event: Event, narrator: Person, chapter: Chapter) -> Bool {
  chapter == 1 or event.source_for(narrator, chapter - 1) is none
}

// What people keep to themselves until they're under oath.
table is_held_back(slant: Slant, kind: Kind) -> Bool {
  :own or :fond  | :cause or :lapse or :cover_up => true
  :own or :harsh | :burden                       => true
  :harsh         | :alibi                        => true
  _              | _                             => false
}

table gravity(kind: Kind) -> Int {
  :cause                                    => 9
  :lapse or :cover_up                       => 6
  :alibi or :burden                         => 5
  :errand or :courage or :flinch or :amends => 4
  :omen or :kindness                        => 2
}
