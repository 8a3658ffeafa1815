// The bar above the book, which leads home and to each page that has been reached.
import ../art/people { Portrait }
import ../place { Place }
import ../rules/story
import ../words/names

pub view Contents(here: Place) {
  <header>
    <h1>
      <a href={Place { number: here.number }.href()}>"Whose Side of the Bridge"</a>
      <small>{names.of_village(here.number)}</small>
    </h1>
    <nav aria-label="Chapters">
      for chapter in 1..=story.chapter_count {
        <Entry here={here} page={chapter} title={names.of_chapter(chapter)}>
          if here.edition.get(chapter - 1) is some(choice) {
            <Portrait person={choice.narrator}/>
          } else {
            <span class="blank">"{chapter}"</span>
          }
        </Entry>
      }
      <Entry here={here} page={place.review_page} title="The Review">
        <span class="blank">"★"</span>
      </Entry>
    </nav>
  </header>
}

view Entry(here: Place, page: Int, title: Str, children: view()) {
  live is_reached = page <= here.edition.size + 1

  <a
    href={if @is_reached { here.at_page(page).href() }}
    aria-label={title}
    aria-current={if page == here.page { "page" }}
  >
    children()
    <span class="title">{title}</span>
  </a>
}
