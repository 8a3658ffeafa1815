// The commission's terms, ticked as the reader meets them, with the publisher's advice on request.
import ../rules/commission { Commission, Term }
import ../rules/reader { Reader }
import ../rules/village { Village }
import ../words/briefs
import ./help { Help }

// The reader here has read every chapter that has a narrator, whichever page is open.
pub view Brief(commission: Commission, village: Village, reader: Reader, on.hint) {
  var is_helping = false

  <section class="brief" aria-label="Your commission">
    <b>{briefs.title(commission)}</b>
    <span class="lead">"You need a reader who:"</span>
    <ul>
      for i, term in commission.terms(village) key i {
        is_met = term.tick(village, reader) == :met
        <li class.met={is_met}>
          <span class="tick" role="img" aria-label={if is_met { "Met" } else { "Not met" }}></span>
          "{briefs.wording(term)}{progress(term, reader)}"
        </li>
      }
    </ul>
    <div class="aids">
      <button on.click={on.hint()}>"Ask for a hint"</button>
      <button on.click={@is_helping = true}>"How it works"</button>
    </div>
  </section>
  if @is_helping { <Help on.close={@is_helping = false}/> }
}

fn progress(term: Term, reader: Reader) -> Text {
  so_far = match term {
    :is_surprised(_) => reader.surprises()
    :hears_every_voice => reader.voices()
    else => return ""
  }

  " ({so_far} so far)"
}
