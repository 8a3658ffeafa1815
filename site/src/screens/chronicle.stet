// Everything that really happened, who knew of it, and whether it ever reached the reader.
import fields
import extra/data_table { Query }
import ../rules/event { Event }
import ../rules/reader { Reader }
import ../rules/story { Scene }
import ../rules/village { Village }
import ../words/script

pub data Entry { chapter: Int, what: Text, seen_by: Text, told_to: Text, printed: Text }
pub Entry is fields.Fields

fn entry(event: Event, reader: Reader) -> Entry {
  listeners = event.tellings.map(told => "{told.listener.first_name} ({told.chapter})")
  Entry {
    chapter: event.chapter,
    what: script.of(event.scene).gist,
    seen_by: event.witnesses.map(person => "{person.first_name}").join(", "),
    told_to: if listeners.is_empty() { "Nobody" } else { listeners.join(", ") },
    printed: if reader.first_read(event.scene) is some(chapter) {
      "Chapter {chapter}"
    } else {
      "Never"
    },
  }
}

pub view Chronicle(village: Village, reader: Reader) {
  // One page is enough for a village's whole year.
  var query = Query { page_size: 50 }
  live columns = [
    data_table.column("chapter", "Chapter"),
    data_table.column("what", "What happened"),
    data_table.column("seen_by", "Who was there"),
    data_table.column("told_to", "Who was told (chapter)"),
    data_table.column("printed", "Your reader heard"),
  ]
  live entries = village.events.map(event => entry(event, reader))
  live table =
    data_table.table(@entries, row => row.what, @columns, @query, on.query: @query = value)
  live cause = script.of(Scene { actor: village.culprit, kind: :cause })
  live heard = village.events.count(event => reader.knows(event.scene))

  <section class="chronicle">
    <p class="eyebrow">"Why the bridge fell"</p>
    <h2>{@cause.gist}</h2>
    <p class="cause">{@cause.told}</p>
    <p class="share">"Your reader heard of {@heard} of these {village.events.size} events."</p>
    <data_table.Table table={@table} label="What really happened">
      view cell(row, field) {
        <span class.untold={row.printed == "Never"}>{@table.cell_text(row, field)}</span>
      }
    </data_table.Table>
  </section>
}
