// The reader's mind as a river. People cross toward the reader's bank as they win sympathy, and
// beside each is a bar of the suspicion that they're under.
import ../rules/opinion { Opinion }
import ../rules/reader { Reader }
import ../rules/story { Person }
import ../words/marginalia
import ./people { Head }

const midstream = 172
const stride = 13

// This leaves room between one person's ring and the next one's tall hat.
const lane_height = 39
const bank_height = 5 * lane_height

// The river ends just short of the sympathy that it takes for the reader to care.
const half_river = opinion.conviction * stride - stride / 2

pub view Banks(reader: Reader) {
  live suspect_label = if reader.knows_of_the_fall() { "blamed" } else { "watched" }

  <svg
    class="banks"
    viewBox="0 0 540 {bank_height + 24}"
    role="list"
    aria-label="What the reader thinks"
  >
    <rect class="far-bank" x="58" y="22" width={midstream - 58} height={bank_height} rx="6"/>
    <rect class="near-bank" x={midstream} y="22" width="204" height={bank_height} rx="6"/>
    <path
      class="river"
      d="M{midstream - half_river} 22 q-6 18 0 {lane_height} {"t0 {lane_height} ".repeat(4)}h{2 * half_river} q6 -18 0 -{lane_height} {"t0 -{lane_height} ".repeat(4)}Z"
    />
    <g class="headings" aria-hidden="true">
      <text x="58" y="14">"The far side"</text>
      <text x="376" y="14" text-anchor="end">"Sympathy: the reader’s side"</text>
      <text x="394" y="14">"Suspicion"</text>
    </g>
    for row, person in Person.all key row {
      <g transform="translate(0 {43 + row * lane_height})">
        <Lane opinion={reader.opinion()} person={person} suspect_label={@suspect_label}/>
      </g>
    }
  </svg>
}

// A head or a bar stops at the edge of the picture, but the number beside it is always exact.
view Lane(opinion: Opinion, person: Person, suspect_label: Str) {
  live sympathy = opinion.sympathy(person)
  live suspicion = opinion.suspicion(person)
  live head_x = midstream + @sympathy.clamp(-7, 12) * stride
  live bar_width = min(@suspicion, 18) * 3 + 1

  <g
    class="lane person-{person.name}"
    role="listitem"
    aria-label="{person.first_name}: sympathy {@sympathy}, suspicion {@suspicion}"
  >
    <text class="name" y="5">{person.first_name}</text>
    <path class="track" d="M64 3 H370"/>
    <path
      class="footbridge"
      d="M{midstream - half_river - 6} 4 q{half_river + 6} -9 {2 * half_river + 12} 0"
    />
    <g class="walker" style.translate="{@head_x}px">
      if opinion.side() == person { <circle class="favor" cy="-1" r="17"/> }
      <g transform="scale(.56)">
        <Head person={person} mood={if @sympathy < 0 { :scowling } else { :calm }}/>
      </g>
      <text class="sympathy" x="21" y="-2">{marginalia.signed(@sympathy)}</text>
    </g>
    <rect class="bar" x="394" y="-6" width={@bar_width} height="12"/>
    <text class="suspicion" x="399" y="4" style.translate="{@bar_width}px">
      "{@suspicion}"
      if opinion.suspect() == person { <tspan class="accusation">" ← {suspect_label}"</tspan> }
    </text>
  </g>
}
