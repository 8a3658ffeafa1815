// Something that happened, with who saw it and how word of it spread.
import ./story { Chapter, Person, Scene, Source }

pub data Telling { teller: Person, listener: Person, chapter: Chapter }

pub type Event {
  pub readonly scene: Scene,
  pub readonly chapter: Chapter,
  pub readonly witnesses: List<Person>,
  pub readonly tellings: List<Telling>,
}
  // Nobody hears of an event before it happens.
  claim every telling in @tellings { telling.chapter >= @chapter }
  // Every rumor leads back to a witness.
  claim every i in 0..@tellings.size {
    @witnesses.has(@tellings[i].teller) or any j in 0..i {
      @tellings[j].listener == @tellings[i].teller and @tellings[j].chapter <= @tellings[i].chapter
    }
  }

pub fn Event.new(scene: Scene, chapter: Chapter, onlookers: [Person]) -> Event {
  var witnesses: List<Person> = [scene.actor]
  witnesses.extend(onlookers)
  Event { scene, chapter, witnesses, tellings: [] }
}

// Whether, by this chapter, the person really had come to know of the event in this way.
pub spec fn Event.is_known(self, person: Person, chapter: Chapter, source: Source) -> Bool {
  @chapter <= chapter and match source {
    :witnessed => @witnesses.has(person)
    :told_by(teller) => any telling in @tellings {
      telling.teller == teller and telling.listener == person and telling.chapter <= chapter
    }
  }
}

// Returns how the person knows of the event by this chapter, or none if they don't.
pub fn Event.source_for(self, person: Person, chapter: Chapter) -> Source? {
  claim if result is some(source) { @is_known(person, chapter, source) }
  claim if result is none {
    every source: Source { not @is_known(person, chapter, source) }
  }

  if chapter < @chapter { return none }
  if @witnesses.has(person) { return :witnessed }
  telling = try @tellings.first_where(told => told.listener == person and told.chapter <= chapter)
  :told_by(telling.teller)
}

// Passes the word on, unless the teller doesn't know it yet or the listener already does.
pub fn Event.tell(edit self, telling: Telling) {
  if @source_for(telling.teller, telling.chapter) is none { return }
  if @source_for(telling.listener, telling.chapter) is none { @tellings.push(telling) }
}
