import router
import site
import ./place { Place }
import ./rules/village { Village }
import ./screens/contents { Contents }
import ./screens/desk { Desk }

const config = site.Config { base: "./" }

live here = Place.parse(
  router.query("village") else "",
  router.query("commission") else "",
  router.query("told") else "",
  router.query("page") else "",
)

// The village follows only its number, so no choice of narrator can reach what happened there.
live number = @here.number
live history = Village(@number)

view Page() {
  <main class="light">
    <Contents here={@here}/>
    <Desk key={@here.page} village={@history} here={@here} chapter={min(@here.page, 6)}/>
  </main>
}
