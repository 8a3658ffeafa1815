// The first screen, where a village and a commission are chosen.
import ../art/people { Portrait }
import ../art/plate { Frontispiece }
import ../place { Place }
import ../rules/commission { Commission }
import ../rules/editing { Edition }
import ../rules/story { Person }
import ../rules/survey { Survey, edition_count }
import ../rules/village { Number, Village }
import ../shelf
import ../words/briefs
import ../words/names

pub view TitlePage(village: Village, survey: Survey) {
  number = village.number

  <div class="spread">
    <div class="front">
      <h1>"Whose Side " <i>"of the"</i> " Bridge"</h1>
      <Frontispiece/>
      <p class="blurb">
        "The bridge at {names.of_village(number)} fell on the day it was to open, and took Wil the carter with it. "
        "You can’t change what happened. " <b>"You can choose who tells it."</b>
      </p>
      <ul class="cast">
        for person in Person.all {
          <li class="person-{person.name}">
            <Portrait person={person}/>
            <b>{person.first_name}</b>
            <small>"the {person.trade}"</small>
          </li>
        }
      </ul>
    </div>
    <div class="offers">
      <p class="eyebrow">"You are the editor"</p>
      <h2>"What should the reader feel?"</h2>
      <p>
        "Give each of six chapters to one of five witnesses. Each tells only what they saw or heard, and none is neutral. "
        "A reader follows along in the margin, and knows nothing but what you print. "
        "You also have a blue pencil, good for three marks."
      </p>
      <ul class="commissions">
        for commission in Commission.all {
          <li>
            <Offer
              village={village}
              commission={commission}
              ways={survey.ways_to_earn(commission)}
            />
          </li>
        }
      </ul>
      <FinishedEditions village={village}/>
      <Villages number={number}/>
    </div>
  </div>
}

view Offer(village: Village, commission: Commission, ways: Int) {
  live progress = shelf.progress(village, commission)
  live has_bookmark = not @progress.unfinished.is_empty()
  live start = Place {
    number: village.number,
    commission,
    edition: @progress.unfinished,
    page: @progress.unfinished.size + 1,
  }

  <a class="offer" href={if ways > 0 or @has_bookmark { @start.href() }}>
    <h3>{briefs.title(commission)}</h3>
    <p>{briefs.pitch(commission)}</p>
    <small class="odds">
      if ways == 0 {
        "No unmarked edition of this village earns it"
      } else {
        <b>{briefs.difficulty(ways)}</b>
        " · {ways.with_commas()} of {edition_count.with_commas()} unmarked editions"
      }
    </small>
    <span class="marks">
      if @has_bookmark {
        <b class="bookmark">"At chapter {@start.page}{and_marks(@start.edition)}"</b>
      }
      if @progress.is_earned { <b class="seal">"✓ Earned"</b> }
    </span>
  </a>
}

view FinishedEditions(village: Village) {
  live commissions =
    Commission.all.filter(commission => not shelf.editions(village, commission).is_empty())

  if not @commissions.is_empty() {
    <div class="finished">
      <b>"Your editions:"</b>
      <ul>
        for commission in @commissions {
          <li>
            <span>{briefs.title(commission)}</span>
            for i, edition in shelf.editions(village, commission) key i {
              <EditionLink village={village} commission={commission} edition={edition}/>
            }
          </li>
        }
      </ul>
    </div>
  }
}

view EditionLink(village: Village, commission: Commission, edition: Edition) {
  outcome: Literal = if commission.is_earned_by(village, edition) { "earned" } else { "returned" }
  review = Place { number: village.number, commission, edition, page: place.review_page }

  <a
    class={outcome}
    href={review.href()}
    aria-label="{briefs.title(commission)}, {outcome}{and_marks(edition)}"
  >
    {outcome}
    if briefs.marks_in(edition) is some(marks) { <small>" {marks}"</small> }
  </a>
}

fn and_marks(edition: Edition) -> Text {
  briefs.marks_in(edition).map(marks => ", {marks}") else ""
}

view Villages(number: Number) {
  <nav aria-label="Villages">
    if Number.of(number - 1) is some(previous) {
      <a class="previous" href={Place { number: previous }.href()}>
        "← {names.of_village(previous)}"
      </a>
    }
    <p>
      <b>"Village {number}: {names.of_village(number)}"</b>
      <small>"Each has its own culprit, gossip and grudges."</small>
    </p>
    if Number.of(number + 1) is some(next) {
      <a class="next" href={Place { number: next }.href()}>"{names.of_village(next)} →"</a>
    }
  </nav>
}
