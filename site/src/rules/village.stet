// A village's history, which is generated from its number alone. It's drawn only by `below`,
// `float`, `sample` and `shuffle`, which Stet promises to keep the same from one release to the
// next.
import random { Rng }
import ./event { Event, Telling }
import ./story { Chapter, Kind, Person, Scene, Slant }

pub const last_number = 9999

pub type Number = Int where 1 <= it <= last_number

pub data Loyalty { loves: Person, resents: Person }

spec fn Loyalty.suits(self, person: Person) -> Bool {
  @loves != person and @resents != person and @loves != @resents
}

// No other module can write these fields, and nothing here changes a village once it's made.
pub type Village {
  pub readonly number: Number,
  pub readonly culprit: Person,
  // A grown-up who did nothing to harm the bridge.
  pub readonly scapegoat: Person,
  pub readonly events: List<Event>,
  loyalties: [Loyalty; 5],
}
  // Everyone loves one neighbor, and resents another.
  claim every person: Person { @loyalties[Int(person)].suits(person) }
  // From the first chapter on, everyone has something to tell.
  claim every person: Person { has_small_talk(@events, person) }
  // Nobody but the culprit brings the bridge down.
  claim every event in @events { event.scene.kind != :cause or event.scene.actor == @culprit }

// Whether the person saw something in the first chapter that nobody has a reason to hide.
spec fn has_small_talk(events: [Event], person: Person) -> Bool {
  any event in events {
    event.chapter == 1 and event.witnesses.has(person) and event.scene.kind is :omen | :kindness
  }
}

pub fn Village.new(number: Number) -> Village {
  var rng = random.new(number)
  [culprit, careless, hasty, blameless, spotless] =
    shuffled_people(edit rng) else panic("there are five people")
  deeds = [
    (culprit, Kind.cause),
    (careless, Kind.lapse),
    (hasty, Kind.lapse),
    (blameless, Kind.alibi),
    (spotless, Kind.alibi),
  ]

  var events = List<Event>()
  for done, (actor, deed) in deeds {
    invariant every i in 0..done { has_small_talk(events, deeds[i].0) }

    for staged, (kind, chapter) in plan_year(deed, edit rng) {
      invariant staged == 0 or has_small_talk(events, actor)

      events.push(stage(Scene { actor, kind }, chapter, edit rng))
    }
  }

  // The shuffle keeps the order of events from giving the culprit away.
  rng.shuffle(edit events)
  events.sort_by(event => event.chapter)
  scapegoat = if blameless == :girl { spotless } else { blameless }
  Village { number, culprit, scapegoat, events, loyalties: draw_loyalties(edit rng) }
}

pub fn Village.loyalty(self, person: Person) -> Loyalty { @loyalties[Int(person)] }

pub fn Village.slant(self, narrator: Person, toward: Person) -> Slant {
  loyalty = @loyalty(narrator)
  if toward == narrator { return :own }
  if toward == loyalty.loves { return :fond }
  if toward == loyalty.resents { :harsh } else { :plain }
}

fn shuffled_people(edit rng: Rng) -> List<Person> {
  claim is_permutation(result, Person.all)

  rng.sample(Person.all, Person.all.size)
}

// What one person does over the year, and in which chapters.
fn plan_year(deed: Kind, edit rng: Rng) -> List<(Kind, Chapter)> {
  is_kind_first = rng.float() < 0.5
  covers_up = deed != :alibi and rng.float() < 0.5
  [
    (if is_kind_first { :kindness } else { :omen }, 1),
    (if is_kind_first { :omen } else { :kindness }, 2),
    (:burden, 2 + rng.below(3)),
    (:errand, 3),
    (deed, 4),
    (if rng.float() < 0.6 { :courage } else { :flinch }, story.night_of_the_fall),
    (if covers_up { :cover_up } else { :amends }, story.inquest),
  ]
}

// Gives a scene its onlookers, and then lets the village gossip about it.
fn stage(scene: Scene, chapter: Chapter, edit rng: Rng) -> Event {
  claim result.scene == scene and result.chapter == chapter and result.witnesses.has(scene.actor)

  others = Person.all.filter(person => person != scene.actor)
  onlookers = rng.sample(others, if scene.kind.is_revelation { 1 } else { 1 + rng.below(2) })
  var event = Event(scene, chapter, onlookers)
  for later in chapter..=story.chapter_count {
    [teller, listener] = rng.sample(others, 2) else panic("two were drawn")
    event.tell(Telling { teller, listener, chapter: later })
  }

  event
}

// People stand in a ring, so that each is loved by just one other, and resented by just one.
fn draw_loyalties(edit rng: Rng) -> [Loyalty; 5] {
  claim every person: Person { result[Int(person)].suits(person) }

  ring = shuffled_people(edit rng)
  grudge = 2 + rng.below(ring.size - 2)
  var loyalties = [Loyalty { loves: :builder, resents: :builder }; 5]
  for i, person in ring {
    invariant every done in ring[..i] { loyalties[Int(done)].suits(done) }

    loyalties[Int(person)] = Loyalty {
      loves: ring[(i + 1) % ring.size],
      resents: ring[(i + grudge) % ring.size],
    }
  }

  loyalties
}
