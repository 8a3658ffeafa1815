// What every village has in common: five people, six chapters, and the kinds of thing they do.

pub const chapter_count = 6
pub const night_of_the_fall = 5
pub const inquest = 6

pub type Chapter = Int where 1 <= it <= chapter_count

pub table Person | first_name: Str | surname: Str | trade: Str   | them: Str {
  builder        | "Maren"         | "Holt"       | "builder"    | "her"
  reeve          | "Aldous"        | "Crane"      | "reeve"      | "him"
  miller         | "Bess"          | "Garrow"     | "miller"     | "her"
  ferryman       | "Jory"          | "Pike"       | "ferryman"   | "him"
  girl           | "Nell"          | "Tanner"     | "goose girl" | "her"
}

// An errand looks bad, and is explained by one of three things: the cause of the fall, a lapse
// that did no real harm, or an alibi. A revelation is something that can surprise a reader.
pub table Kind | is_revelation: Bool | is_shameful: Bool {
  omen         | false               | false
  kindness     | false               | false
  burden       | true                | false
  errand       | false               | false
  cause        | true                | true
  lapse        | true                | true
  alibi        | true                | false
  courage      | false               | false
  flinch       | false               | false
  amends       | false               | false
  cover_up     | true                | true
}

// One thing that one person did. It's the same scene whoever tells it, and however.
pub data Scene { actor: Person, kind: Kind }

// How someone comes to know of a scene.
pub type Source = witnessed | told_by(Person)

// How a narrator feels about the person in a scene.
pub type Slant = own | fond | plain | harsh

// A scene as it's printed. It holds nothing that the prose doesn't show.
pub data Passage { scene: Scene, happened: Chapter, source: Source, slant: Slant }

// One chapter, as one witness tells it.
pub data Account { chapter: Chapter, narrator: Person, passages: List<Passage> }
