import ../rules/story { Kind, Person }
import ./phrases { people_in, words_of }

fn Script.all_words(self) -> Text { "{@gist} {@told} {@own} {@fond} {@harsh} {@note}" }

test "a scene names its actor, and none of the other four" {
  for actor in Person.all {
    for kind in Kind.all {
      words = of(Scene { actor, kind })
      expect words.gist.contains(actor.first_name) and words.told.contains(actor.first_name)
      expect Person.all.filter(person => words.all_words().contains(person.first_name)) == [actor]
      expect people_in(words.all_words()) == [actor]
    }
  }
}

test "a scene that can be told before the fall doesn't give the fall away" {
  for actor in Person.all {
    for kind in [Kind.omen, :kindness, :burden, :errand, :cause, :lapse, :alibi] {
      words = of(Scene { actor, kind })

      // Someone's own account of a shameful thing, or a friend's, waits for the inquest.
      early = if kind.is_shameful {
        "{words.told} {words.harsh} {words.note}"
      } else {
        words.all_words()
      }

      for spoiler in [" fell", "inquest", "coroner", "coffin"] {
        expect not early.contains(spoiler)
      }
    }
  }
}

fn long_words(text: Str) -> List<Text> { words_of(text).filter(word => word.size >= 5) }

test "the reader's note quotes no detail that only one telling of the scene has" {
  var strays = List<Text>()
  for actor in Person.all {
    for kind in Kind.all {
      words = of(Scene { actor, kind })
      told = words.told.lower_ascii()
      own = "{actor.first_name} {actor.surname}: {words.own}".lower_ascii()
      for word in long_words(words.note) {
        if told.contains(word) != own.contains(word) { strays.push("{words.gist}: {word}") }
      }
    }
  }

  expect strays == []
}
