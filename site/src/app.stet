import router
import site
import ./place { Place }
import ./rules/survey { Survey }
import ./rules/village { Village }
import ./screens/contents { Contents }
import ./screens/desk { Desk }
import ./screens/title_page { TitlePage }

const config = site.Config { base: "./" }

live here = Place.parse(
  router.query("village") else "",
  router.query("commission") else "",
  router.query("told") else "",
  router.query("page") else "",
)

// The village follows only its number, so no choice of narrator can reach what happened there.
live number = @here.number
live history = Village(@number)
live editions = Survey(@history)

view Page() {
  <main class="light">
    if @here.commission is none {
      <TitlePage number={@number} survey={@editions}/>
    } else {
      <Contents here={@here}/>
      <Desk key={@here.page} village={@history} here={@here} chapter={min(@here.page, 6)}/>
    }
  </main>
}
