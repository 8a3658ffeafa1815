import router
import site
import widgets/toasts
import ./place { Address, Place }
import ./rules/commission { Commission }
import ./rules/editing
import ./rules/story { Chapter }
import ./rules/survey { Survey }
import ./rules/village { Village }
import ./screens/brief { Brief }
import ./screens/contents { Contents }
import ./screens/desk { Desk }
import ./screens/ending { Ending }
import ./screens/title_page { TitlePage }
import ./words/briefs

const config = site.Config { base: "./" }

live here = Place.parse(Address {
  village: router.query("village") else "",
  commission: router.query("commission") else "",
  told: router.query("told") else "",
  marks: router.query("marks") else "",
  page: router.query("page") else "",
})

// The village follows only its number, so no choice of narrator can reach what happened there.
live number = @here.number
live village = Village(@number)
live reader = editing.reader_of(@village, @here.edition)

// This takes about a third of a second, so only the title page and a hint ask for it.
live unmarked_survey = Survey(@village)

// Only a toast with a button goes when its caller is stopped. So a hint has a blank one, which
// style.css hides.
action show_hint(commission: Commission) {
  restart if running

  edition = @here.edition
  is_marked = editing.mark_count(edition) > 0
  survey = if is_marked { Survey(@village, marked_as: edition) } else { @unmarked_survey }
  _ = await toasts.show_with_button(briefs.hint(commission, edition, survey), "", duration: 8s)
}

// A hint is about the whole edition, whichever page is open.
task withdraw_hint {
  restart on @number, @here.commission, @here.edition

  show_hint.stop()
}

view Page() {
  <main class="light">
    if @here.commission is some(commission) {
      <Contents here={@here}/>
      <Brief
        commission={commission}
        village={@village}
        reader={@reader}
        on.hint={show_hint(commission)}
      />
      if Chapter.of(@here.page) is some(chapter) {
        <Desk key={chapter} village={@village} here={@here} chapter={chapter}/>
      } else {
        <Ending village={@village} commission={commission} reader={@reader} here={@here}/>
      }
    } else {
      <TitlePage village={@village} survey={@unmarked_survey}/>
    }
    <toasts.ToastList/>
  </main>
}
