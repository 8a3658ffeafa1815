// Each chapter is told at the time, so no words that it can print may know what's still to come.
import ../rules/narration { answer, narrate }
import ../rules/story { Account, Chapter, Kind, Passage, Person, Scene, Slant, Source }
import ../rules/village { Number, Village }
import ./names
import ./phrases { found_in }
import ./prose
import ./script
import ./voices

// What nobody can speak of until this chapter.
table news_of(chapter: Chapter) -> Text {
  1    => "march"
  2    => "june, midsummer"
  3    => "september, closed the arch, arch was closed"
  4    => "rain, rains, rained, storm, flooded, floodwater, river rose, rising river"
  5    => "{of_the_fall}, {of_blame}"
  else => of_the_inquest
}

const of_the_fall = """
  fell, fall, fallen, falling, collapse, collapsed, gave way, give way, swept away, washed away,
  bridge came down, it came down, would come down, bridge gone, ruins, rubble, wreck, tragedy,
  disaster, died, death, killed, would drown, wil drowned, poor wil, doomed, dreamed, little did,
  nobody knew, none of us knew, not know then, had i known, had we known, hindsight, looking back
  """

// These take it for granted that there's something to answer for.
const of_blame = """
  blame, blames, blamed, culprit, guilty, motive, accuse, accused, who did it, not her, not him,
  it was maren, it was aldous, it was bess, it was jory, it was nell
  """

const of_the_inquest = """
  inquest, inquiry, coroner, jury, verdict, oath, sworn, testify, evidence, sir, coffin, funeral,
  burial, burying, buried, grave, headstone, snow, snowing, december
  """

// Each phrase in the text that belongs to a later chapter.
pub fn spoilers(text: Str, chapter: Chapter) -> List<Text> {
  var found = List<Text>()
  for later in chapter + 1..=6 { found.append(found_in(text, news_of(later))) }
  found
}

// The first chapter in which a scene can be told in this tone.
table earliest(kind: Kind, slant: Slant) -> Chapter {
  :omen or :kindness         | _              => 1
  :burden                    | :own or :harsh => 6
  :burden                    | _              => 2
  :errand                    | _              => 3
  :cause or :lapse           | :own or :fond  => 6
  :alibi                     | :harsh         => 6
  :cause or :lapse or :alibi | _              => 4
  :courage or :flinch        | _              => 5
  :amends or :cover_up       | _              => 6
}

test "no scene is told earlier than its words were written for" (number: Number) {
  village = Village(number)
  for narrator in Person.all {
    for chapter in 1..=6 {
      answers = Person.all.filter_map(about => answer(village, narrator, chapter, about))
      for passage in narrate(village, narrator, chapter).passages + answers {
        expect chapter >= earliest(passage.scene.kind, passage.slant)
      }
    }
  }
}

test "no title or opening gives away what's to come" {
  (narrator, chapter) = (each(Person.all), each(1..=6))
  expect spoilers(names.of_chapter(chapter), chapter) == []
  expect spoilers(voices.opening(narrator, chapter), chapter) == []
}

test "no words that lead in to a handover give away what's to come" {
  narrator = each(Person.all)
  expect spoilers("{voices.taking_up(narrator)} {voices.taking_up_hearsay(narrator, "Bess")}", 2)
    == []
}

test "no paragraph, slip or note gives away what's to come, even at its earliest" {
  (kind, slant) = (each(Kind.all), each(Slant.all))
  chapter = earliest(kind, slant)
  for actor in Person.all {
    scene = Scene { actor, kind }
    expect spoilers("{script.of(scene).gist} {script.of(scene).note}", chapter) == []
    for source in [Source.witnessed, :told_by(:miller)] {
      passages = List.filled(3, Passage { scene, happened: chapter, source, slant })
      for narrator in Person.all {
        for position in 0..3 {
          paragraph = prose.paragraph(Account { chapter, narrator, passages }, position)
          expect spoilers(paragraph.text(), chapter) == []
        }
      }
    }
  }
}

expect spoilers("It fell in autumn, before the inquest.", 2) == ["fell", "inquest"]
expect spoilers("It fell in autumn, before the inquest.", 5) == ["inquest"]
