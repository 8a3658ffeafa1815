import ../rules/story { Chapter, Kind, Person, Scene, Slant, Source }
import ./phrases { found_in, people_in, words_of }

fn chalk_drawing(narrator: Person, chapter: Chapter, source: Source, slant: Slant) -> Paragraph {
  passage = Passage { scene: Scene { actor: :girl, kind: :omen }, happened: 1, source, slant }
  paragraph(Account { chapter, narrator, passages: [passage] }, 0)
}

test "a friend and an enemy report the same facts, and make different things of them" {
  fond = chalk_drawing(:miller, 1, :witnessed, :fond)
  harsh = chalk_drawing(:reeve, 1, :witnessed, :harsh)
  expect fond.body == harsh.body
  expect fond.aside == "She is eleven. It was chalk."
  expect harsh.aside == "People think a child cannot mean things."
  expect chalk_drawing(:reeve, 1, :witnessed, :plain).aside == ""
}

test "people tell their own doings in the first person" {
  expect chalk_drawing(:girl, 1, :witnessed, :own).text().starts_with("I drew the bridge")
}

test "a paragraph says whether it was seen, remembered or heard, and from whom" {
  expect chalk_drawing(:ferryman, 1, :witnessed, :plain).lead == "Saw this."
  expect chalk_drawing(:ferryman, 3, :witnessed, :plain).lead == "Go back to March."
  expect chalk_drawing(:ferryman, 1, :told_by(:miller), :plain).lead
    == "Bess told me this, midstream."
  expect chalk_drawing(:ferryman, 2, :told_by(:reeve), :plain).lead
    == "Aldous told me this, midstream. It goes back to March."
}

const of_seeing = """
  saw, see, seen, witness, witnessed, observed, noted, noticed, watched, watching, looked, attest,
  eye, eyes, first hand, myself, was there, close by, present
  """

const of_hearing = """
  told, says, heard, informed, report, gossip, tale, source, unverified, in confidence,
  had this from, only know
  """

// The paragraph on Nell's gosling, at each of the three places in a chapter.
fn in_each_place(
  narrator: Person,
  chapter: Chapter,
  happened: Chapter,
  source: Source,
  slant: Slant,
) -> List<Paragraph> {
  passage = Passage { scene: Scene { actor: :girl, kind: :kindness }, happened, source, slant }
  account = Account { chapter, narrator, passages: List.filled(3, passage) }
  List.filled_by(3, position => paragraph(account, position))
}

test "every way of passing on hearsay says that it was heard, and from whom, and not seen" {
  (narrator, teller, slant) = (each(Person.all), each(Person.all), each(Slant.all))
  for happened in 1..=6 {
    for printed in in_each_place(narrator, 6, happened, :told_by(teller), slant) {
      expect people_in(printed.lead) == [teller]
      expect found_in(printed.lead, of_hearing) != []
      expect found_in(printed.lead, of_seeing) == []
    }
  }
}

test "no way of telling what was seen puts it down to someone else" {
  (narrator, slant) = (each(Person.all), each(Slant.all))
  for happened in 1..=6 {
    for printed in in_each_place(narrator, 6, happened, :witnessed, slant) {
      expect people_in(printed.lead) == []
      expect found_in(printed.lead, of_hearing) == []
      if happened == 6 and slant != :own { expect found_in(printed.lead, of_seeing) != [] }
    }
  }
}

test "a paragraph says when its scene happened, if that was in an earlier chapter" {
  times = ["march", "june", "september", "the rain", "it fell", "december"]
  (narrator, source) = (each(Person.all), each(Source.witnessed, Source.told_by(:miller)))
  for chapter in 1..=6 {
    for happened in 1..=chapter {
      for printed in in_each_place(narrator, chapter, happened, source, :plain) {
        expect found_in(printed.lead, times.join(",")).join(",")
          == if happened < chapter { times[happened - 1] } else { "" }
      }
    }
  }
}

// The narrator's own words in a handover, which are all that comes before the gist.
fn handing_over(narrator: Person, scene: Scene, source: Source) -> Text {
  sentence = handover_sentence(narrator, Handover { scene, source })
  sentence.strip_suffix(" {script.of(scene).gist}.") else panic("no gist in {sentence}")
}

test "a handover is one sentence with the whole gist, and names a teller only for hearsay" {
  (narrator, scene) = (each(Person.all), Scene { actor: each(Person.all), kind: each(Kind.all) })
  seen = handing_over(narrator, scene, :witnessed)
  expect people_in(seen) == [] and found_in(seen, of_hearing) == []
  for teller in Person.all {
    heard = handing_over(narrator, scene, :told_by(teller))
    expect people_in(heard) == [teller]
    expect found_in(heard, of_hearing) != [] and found_in(heard, of_seeing) == []
    expect not "{seen} {heard} {script.of(scene).gist}".bytes.any(c => c is '.' | '!' | '?')
  }
}

test "no two narrators word a handover alike" {
  (scene, source) =
    (Scene { actor: :girl, kind: :omen }, each(Source.witnessed, Source.told_by(:miller)))
  expect Set.of(Person.all.map(narrator => handing_over(narrator, scene, source))).size == 5
}

// What may follow "I" from someone who wasn't there: an opinion, and never a memory.
const of_opinion = [
  "am", "believe", "could", "dare", "expect", "grant", "know", "never", "say", "should", "suppose",
  "will", "would",
]

// A friend's or an enemy's words are the same whether they saw the scene or only heard of it.
test "no words that can follow hearsay put the narrator at the scene" {
  words = script.of(Scene { actor: each(Person.all), kind: each(Kind.all) })
  expect found_in(without_speech(words.told), "i, me, my, myself, we, us, our") == []
  for aside in [words.fond, words.harsh] {
    expect found_in(aside, "me, my, myself, i could see, i never saw, we saw, we watched") == []
    said = words_of(aside)
    for i in 1..said.size {
      if said[i - 1] == "i" { expect of_opinion.has(said[i]) }
    }
  }
}

fn without_speech(text: Str) -> Text {
  (before, some(rest)) = text.cut_text("“") else return text
  before + without_speech(rest.cut_text("”").1 else panic("a quotation is never closed"))
}

test "only a scene's actor says I, and hearsay is colored just as what was seen" {
  words = script.of(Scene { actor: :girl, kind: :kindness })
  source = each(Source.witnessed, Source.told_by(:miller))
  (slant, body, aside) = each(
    (Slant.own, "{words.own}", ""),
    (Slant.fond, "{words.told}", "{words.fond}"),
    (Slant.plain, "{words.told}", ""),
    (Slant.harsh, "{words.told}", "{words.harsh}"),
  )
  for printed in in_each_place(each(Person.all), 6, 1, source, slant) {
    expect printed.body == body and printed.aside == aside
  }
}
