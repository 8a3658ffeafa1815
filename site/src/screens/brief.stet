// The commission's terms, ticked as the reader meets them, with the publisher's advice on request.
import ../rules/commission { Commission, Term, Tick }
import ../rules/reader { Reader }
import ../rules/village { Village }
import ../words/briefs
import ./help { Help }

// The reader here has read every chapter that has a narrator, whichever page is open.
pub view Brief(commission: Commission, village: Village, reader: Reader, on.hint) {
  var is_helping = false

  <section class="brief" aria-label="Your commission">
    <b>{briefs.title(commission)}</b>
    <span class="lead">"You need a reader who:"</span>
    <ul>
      for i, term in commission.terms(village) key i {
        tick = term.tick(village, reader)
        <li class={tick.name}>
          <span class="tick" role="img" aria-label={label(tick)}></span>
          <span>
            "{briefs.wording(term)}{running_total(term, reader)}"
            // A screen reader has had this from the mark.
            if tick == :undecided { <small aria-hidden="true">"decided at the end"</small> }
          </span>
        </li>
      }
    </ul>
    <div class="aids">
      <button on.click={on.hint()}>"Ask for a hint"</button>
      <button on.click={@is_helping = true}>"How it works"</button>
    </div>
  </section>
  if @is_helping { <Help on.close={@is_helping = false}/> }
}

table label(tick: Tick) -> Str {
  :met       => "Met"
  :unmet     => "Not met"
  :undecided => "Decided at the end"
}

fn running_total(term: Term, reader: Reader) -> Text {
  so_far = match term {
    :is_surprised(_) => reader.surprises()
    :hears_every_voice => reader.voices()
    else => return ""
  }

  " ({so_far} so far)"
}
