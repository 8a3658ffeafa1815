// The finished edition: its cover, the reader's review, and whether the commission was earned.
import ../art/banks { Banks }
import ../art/people { Portrait }
import ../art/reader_face { ReaderFace }
import ../place { Place }
import ../rules/commission { Commission }
import ../rules/reader { Reader }
import ../rules/story { Person }
import ../rules/village { Number, Village }
import ../words/briefs
import ../words/names
import ../words/review
import ./appendix { Appendix }

pub view Ending(village: Village, commission: Commission, reader: Reader, here: Place) {
  <div class="spread">
    <div class="shelf">
      <Cover number={village.number} reader={reader}/>
      <Banks reader={reader}/>
    </div>
    <div class="notice">
      <ReadersReview reader={reader}/>
      <Outcome village={village} commission={commission} reader={reader} here={here}/>
    </div>
  </div>
  <Appendix village={village} edition={here.edition} reader={reader}/>
}

view Cover(number: Number, reader: Reader) {
  live friend = reader.opinion().side()
  live voices = Person.all.filter(person => reader.narrators.has(person))

  <div class="cover person-{@friend?.name else "nobody"}">
    <small>"The {names.of_village(number)} bridge"</small>
    <h2 class="book-title">{review.book_title(reader)}</h2>
    if @friend is some(person) {
      <Portrait person={person}/>
    } else {
      <span class="ornament" aria-hidden="true">"❦"</span>
    }
    <p class="byline">
      "as told by {names.in_a_list(@voices.map(person => "{person.first_name}"))}"
    </p>
  </div>
}

view ReadersReview(reader: Reader) {
  live written = review.by(reader)

  <article class="review">
    <header>
      <ReaderFace reader={reader}/>
      <div>
        <p class="eyebrow">"The reader’s review"</p>
        <p class="stars" role="img" aria-label="{@written.stars} of 5 stars">
          "{"★".repeat(@written.stars)}{"☆".repeat(5 - @written.stars)}"
        </p>
      </div>
    </header>
    <h2 class="headline">"“{@written.headline}”"</h2>
    for paragraph in @written.paragraphs { <p class="judgment">{paragraph}</p> }
  </article>
}

view Outcome(village: Village, commission: Commission, reader: Reader, here: Place) {
  live is_earned = commission.is_earned(village, reader)
  live unmet = commission.terms(village).filter(term => not term.is_met(village, reader))

  <section class="outcome" class.earned={@is_earned}>
    <b class="stamp">
      if @is_earned { "Earned" } else { "Returned" }
      if briefs.marks_in(here.edition) is some(marks) { <small>" {marks}"</small> }
    </b>
    <p class="reply">
      if @is_earned {
        "The publisher asked for "
        <i>{briefs.title(commission)}</i>
        ", and you did it without changing one fact."
      } else {
        "The publisher still needs a reader who {names.in_a_list(@unmet.map(term => briefs.wording(term)))}."
      }
    </p>
    <div class="row">
      <a class="button" class.primary={@is_earned} href={Place { number: village.number }.href()}>
        "Take another commission"
      </a>
      <a class="button" class.primary={not @is_earned} href={here.at_page(1).href()}>
        "Revise this edition"
      </a>
    </div>
  </section>
}
