// What a reader thinks of the five, and how much one passage can change it.
import ./story { Kind, Passage, Person }

// It takes this much suspicion for a reader to name someone, or sympathy to take their side.
pub const conviction = 3

pub data Feeling { suspicion: Int = 0, sympathy: Int = 0 }

pub fn Feeling.new(suspicion: Int, sympathy: Int) -> Feeling { Feeling { suspicion, sympathy } }

pub fn Feeling.plus(self, other: Feeling) -> Feeling {
  Feeling(@suspicion + other.suspicion, @sympathy + other.sympathy)
}

pub fn Feeling.half(self) -> Feeling { Feeling(@suspicion / 2, @sympathy / 2) }

// What a scene does to a reader who believes it. The numbers are even, so that two halves add up.
pub table impact(kind: Kind) -> Feeling {
  :omen                => Feeling(2, 0)
  :kindness or :amends => Feeling(0, 2)
  :burden or :courage  => Feeling(0, 4)
  :errand              => Feeling(4, 0)
  :cause               => Feeling(8, -2)
  :lapse or :flinch    => Feeling(2, -2)
  :alibi               => Feeling(-4, 2)
  :cover_up            => Feeling(4, -4)
}

// What the narrator's tone adds to that. A confession earns more than any friend's excuse.
pub fn coloring(passage: Passage) -> Feeling {
  match passage.slant {
    :own if passage.scene.kind.is_shameful => Feeling(0, 4)
    :own | :plain => Feeling(0, 0)
    :fond => Feeling(-1, 1)
    :harsh => Feeling(1, -1)
  }
}

pub type Opinion { feelings: [Feeling; 5] }

pub fn Opinion.new() -> Opinion { Opinion { feelings: [Feeling {}; 5] } }

pub fn Opinion.shift(edit self, person: Person, change: Feeling) {
  @feelings[Int(person)] = @feelings[Int(person)].plus(change)
}

// An alibi that comes early is kept as credit, against the suspicion that it explains.
pub fn Opinion.suspicion(self, person: Person) -> Int { max(@feelings[Int(person)].suspicion, 0) }

pub fn Opinion.sympathy(self, person: Person) -> Int { @feelings[Int(person)].sympathy }

// Whom the reader blames.
pub fn Opinion.suspect(self) -> Person? { clear_leader(person => @suspicion(person)) }

// Whose side the reader is on.
pub fn Opinion.side(self) -> Person? { clear_leader(person => @sympathy(person)) }

// How many people the reader seriously suspects.
pub fn Opinion.suspected(self) -> Int {
  Person.all.count(person => @suspicion(person) >= conviction)
}

// How many people have won enough sympathy for the reader to stand by them.
pub fn Opinion.cared_for(self) -> Int {
  Person.all.count(person => @sympathy(person) >= conviction)
}

// A reader who's torn between two people picks neither.
fn clear_leader(score: fn(Person) -> Int) -> Person? {
  leader = try Person.all.max_by(person => score(person))
  is_clear = Person.all.all(other => other == leader or score(other) < score(leader))
  if is_clear and score(leader) >= conviction { leader } else { none }
}
