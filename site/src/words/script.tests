import ../rules/story { Kind, Person }
import ./phrases { found_in, people_in, words_of }

fn Script.all_words(self) -> Text { "{@gist} {@told} {@own} {@fond} {@harsh} {@note}" }

test "a scene names its actor, and none of the other four" {
  for actor in Person.all {
    for kind in Kind.all {
      words = of(Scene { actor, kind })
      expect words.gist.contains(actor.first_name) and words.told.contains(actor.first_name)
      expect Person.all.filter(person => words.all_words().contains(person.first_name)) == [actor]
      expect people_in(words.all_words()) == [actor]
    }
  }
}

test "a scene that can be told before the fall doesn't give the fall away" {
  for actor in Person.all {
    for kind in [Kind.omen, :kindness, :burden, :errand, :cause, :lapse, :alibi] {
      words = of(Scene { actor, kind })

      // Someone's own account of a shameful thing, or a friend's, waits for the inquest.
      early = if kind.is_shameful {
        "{words.told} {words.harsh} {words.note}"
      } else {
        words.all_words()
      }

      for spoiler in [" fell", "inquest", "coroner", "coffin"] {
        expect not early.contains(spoiler)
      }
    }
  }
}

fn long_words(text: Str) -> List<Text> { words_of(text).filter(word => word.size >= 5) }

// The words in this part of each script that one telling of the scene has, and the other lacks.
fn one_sided(part: fn(Script) -> Literal) -> List<Text> {
  var strays = List<Text>()
  for actor in Person.all {
    for kind in Kind.all {
      words = of(Scene { actor, kind })
      told = words.told.lower_ascii()
      own = "{actor.first_name} {actor.surname}: {words.own}".lower_ascii()
      for word in long_words(part(words)) {
        if told.contains(word) != own.contains(word) { strays.push("{words.gist}: {word}") }
      }
    }
  }

  strays
}

test "the reader's note quotes no detail that only one telling of the scene has" {
  expect one_sided(words => words.note) == []
}

// The review cites a scene by its gist, whichever telling the reader got.
test "a gist has no detail that only one telling of the scene has" {
  // For each of these, the other telling says the same thing in other words.
  expect one_sided(words => words.gist) == [
    "Maren passed a pier that stood on clay: stood",
    "Maren struck the props early: struck",
    "Aldous filled the chest with his own silver: filled",
    "Bess drowned her barley to spare the bridge: drowned",
    "Jory is going blind: blind",
    "Jory prised stones out of the pier: prised",
    "Nell hides, and fetches nobody: nobody",
    "Nell floats a candle every night: night",
  ]
}

// These scenes explain an errand, which the reader may never have read of.
test "no note on a cause, a lapse or an alibi says what someone had been doing" {
  var strays = List<Text>()
  for actor in Person.all {
    for kind in [Kind.cause, :lapse, :alibi] {
      note = of(Scene { actor, kind }).note
      said = words_of(note)
      for i in 1..said.size {
        if said[i - 1] is "was" | "been" and said[i].ends_with("ing") { strays.push(note) }
      }
    }
  }

  expect strays == []
}

const of_a_whole_night = """
  all night, whole night, rest of the night, morning, dawn, daybreak, sunrise, got light, was light
  """

// Anyone may also be a witness of what the other four did that night.
test "nobody's part in the night of the fall takes up all of it" {
  var strays = List<Text>()
  for actor in Person.all {
    for kind in [Kind.courage, :flinch] {
      words = of(Scene { actor, kind })
      if found_in(words.all_words(), of_a_whole_night) != [] { strays.push(words.gist) }
    }
  }

  expect strays == []
}
