// The rules count a scene as disclosed only by a passage on it, so no other words may give it away.
import ../rules/story { Kind, Person, Scene }
import ./phrases { found_in, people_in }
import ./script
import ./voices

// The phrases that give a scene away, whether they're its own or the obvious other ways to put it.
table telltales(actor: Person, kind: Kind) -> Str {
  :builder  | :omen     => "flood mark, arithmetic, grandfathers"
  :builder  | :kindness => "hob, chisel, his mark"
  :builder  | :burden   => "daughter, shoe, boarded, her child, her little girl, a mother"
  :builder  | :errand   => "burn, burns, burned, burnt, burning, brazier, ash"
  :builder  | :cause    => "clay, rock, rod"
  :builder  | :lapse    => "props, fortnight early"
  :builder  | :alibi    => "cheap design, deeper, own fee"
  :builder  | :courage  => "crawled out, crawls out"
  :builder  | :flinch   => "packing, packed"
  :builder  | :amends   => "keystone, headstone, lettering"
  :builder  | :cover_up => "survey book, notebook, notebooks, hammer"
  :reeve    | :omen     => "ready or not, open by"
  :reeve    | :kindness => "shepherd, arrears"
  :reeve    | :burden   => "wife, mrs crane, her tea, doctor, doctors, nurses, nursing her"
  :reeve    | :errand   => "no lantern, horse blanket, chest away, chest out, carries off"
  :reeve    | :cause    => "the iron, cramps, paint, painted"
  :reeve    | :lapse    => "nine pounds, carved heron, own use, loan, thief, stole, embezzled"
  :reeve    | :alibi    => "silver, spoon, spoons"
  :reeve    | :courage  => "wagons, nightshirt"
  :reeve    | :flinch   => "shutters, rope store"
  :reeve    | :amends   => "chapel gate, bareheaded"
  :reeve    | :cover_up => "razor, ruler, cuts a page, cut a page, missing page"
  :miller   | :omen     => "choke, bridge in the river"
  :miller   | :kindness => "loaves, spoiled, wages"
  :miller   | :burden   => "cannot sleep, can t sleep, the stair, nothing in the stones, dead man, widow"
  :miller   | :errand   => "crowbar, spade, three nights, nights at the sluice"
  :miller   | :cause    => "old sluice, opened the sluice, footing, left it open"
  :miller   | :lapse    => "lime, damp, paving"
  :miller   | :alibi    => "barley, ditch, crop"
  :miller   | :courage  => "traces, bread knife, wades"
  :miller   | :flinch   => "hoist, hoisting, her flour, chose flour"
  :miller   | :amends   => "chained, baked"
  :miller   | :cover_up => "mill lad, her lad, five pounds"
  :ferryman | :omen     => "spat, spit, spits"
  :ferryman | :kindness => "midwife, no change"
  :ferryman | :burden   => "blind, blindness, eyesight, sight, his eyes, my eyes, cannot see, can t see, strokes"
  :ferryman | :errand   => "scraping, muffled, muffles, rags, those nights, nights under"
  :ferryman | :cause    => "prised, seven stones, stones out"
  :ferryman | :lapse    => "gauge, shilling, the figures, slept, drunk"
  :ferryman | :alibi    => "driftwood, firewood"
  :ferryman | :courage  => "one oar, an oar"
  :ferryman | :flinch   => "wanted a bridge, arms folded"
  :ferryman | :amends   => "reeds, eleven days"
  :ferryman | :cover_up => "potman, keg, sober"
  :girl     | :omen     => "chalk, chalks, chalked, rubbed"
  :girl     | :kindness => "gosling, goslings, lame"
  :girl     | :burden   => "service, servant, the city, coach, the letter, sent away"
  :girl     | :errand   => "that knife, the knife, wil s knife, her sleeve, wet to the neck"
  :girl     | :cause    => "trunks, strand, sawed, cut the rope, cut the big rope"
  :girl     | :lapse    => "pegs, goose pen, crooked"
  :girl     | :alibi    => "willow, fraying, bound it, binding"
  :girl     | :courage  => "bell"
  :girl     | :flinch   => "nearest, didn t what"
  :girl     | :amends   => "candle end, candle ends, candles, bark"
  :girl     | :cover_up => "practiced, practicing, rehearsed, rehearses, never touched anything"
}

// Each phrase in the text that gives away a scene other than these.
pub fn leaks(text: Str, allowed: [Scene]) -> List<Text> {
  var forbidden = List<Text>()
  for actor in Person.all {
    for kind in Kind.all {
      if not allowed.has(Scene { actor, kind }) { forbidden.push(telltales(actor, kind)) }
    }
  }

  found_in(text, forbidden.join(","))
}

test "both tellings of a scene do disclose it" {
  (actor, kind) = (each(Person.all), each(Kind.all))
  words = script.of(Scene { actor, kind })
  expect found_in(words.told, telltales(actor, kind)) != []
  expect found_in(words.own, telltales(actor, kind)) != []
}

test "nothing that's said of one scene gives another away" {
  var strays = List<Text>()
  for actor in Person.all {
    for kind in Kind.all {
      scene = Scene { actor, kind }
      words = script.of(scene)
      for text in [words.gist, words.told, words.own, words.fond, words.harsh, words.note] {
        for phrase in leaks(text, [scene]) { strays.push("{words.gist}: {phrase}") }
      }
    }
  }

  expect strays == []
}

test "an opening gives away no scene, and names no other witness" {
  narrator = each(Person.all)
  opening = voices.opening(narrator, each(1..=6))
  expect leaks(opening, []) == []
  expect people_in(opening).all(person => person == narrator)
}

test "the words that lead in to a handover give away no scene" {
  narrator = each(Person.all)
  expect leaks("{voices.taking_up(narrator)} {voices.taking_up_hearsay(narrator, "Bess")}", [])
    == []
}
