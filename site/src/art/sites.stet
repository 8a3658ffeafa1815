// The places in the valley where things happen.
import ../rules/story { Person }

pub table Site | x: Int | y: Int {
  chapel       | 72     | 160
  hall         | 182    | 178
  inn          | 84     | 246
  lodge        | 206    | 250
  bridge       | 400    | 190
  mill         | 590    | 176
  meadow       | 716    | 166
  ferry        | 640    | 252
}

pub table home(person: Person) -> Site {
  :builder  => :lodge
  :reeve    => :hall
  :miller   => :mill
  :ferryman => :ferry
  :girl     => :meadow
}

// A building that the narrator gave no thought to is left as a faint outline.
pub view Building(site: Site, is_noticed: Bool) {
  (walls, roof, details) = outlines(site) else return

  <g
    class="building site-{site.name}"
    class.noticed={is_noticed}
    transform="translate({site.x} {site.y})"
  >
    <path class="walls" d={walls}/>
    <path class="roof" d={roof}/>
    if is_noticed { <path class="details" d={details}/> }
  </g>
}

// The walls, the roof, and the doors and windows.
fn outlines(site: Site) -> (Literal, Literal, Literal)? {
  match site {
    :chapel => (
      "M-32 0 v-52 h20 v52 Z M-12 0 v-24 h44 v24 Z",
      "M-35 -52 l13 -30 l13 30 Z M-12 -24 v-16 h38 l10 16 Z",
      "M-26 -34 v-8 q4 -7 8 0 v8 Z M0 -7 v-8 q3 -6 6 0 v8 Z M16 -7 v-8 q3 -6 6 0 v8 Z",
    )
    :hall => (
      "M-34 0 v-40 h68 v40 Z M18 -50 v-16 h8 v16 Z",
      "M-39 -40 l12 -18 h54 l12 18 Z",
      "M-6 0 v-16 h12 v16 Z M-26 -24 v-10 h9 v10 Z M-4 -24 v-10 h9 v10 Z M17 -24 v-10 h9 v10 Z M-26 -7 v-10 h9 v10 Z M17 -7 v-10 h9 v10 Z",
    )
    :inn => (
      "M-36 0 v-30 h66 v30 Z",
      "M-42 -28 q4 -22 16 -24 h46 q12 2 16 24 Z",
      "M-8 0 v-19 h12 v19 Z M-28 -10 v-10 h12 v10 Z M12 -10 v-10 h11 v10 Z M30 -25 h19 M37 -25 v14 h11 v-14 Z",
    )
    :lodge => (
      "M-26 0 v-30 l50 8 v22 Z",
      "M-32 -28 l2 -9 l60 10 v8 Z",
      "M-18 0 v-19 h12 v19 Z M4 -8 v-8 h11 v8 Z",
    )
    :mill => (
      "M-20 0 v-44 l24 -20 l24 20 v44 Z M-30 -36 a19 19 0 1 0 .1 0 Z",
      "M-27 -42 l31 -29 l31 29 l-5 4 l-26 -23 l-26 23 Z",
      "M4 0 v-17 h12 v17 Z M0 -32 v-10 h10 v10 Z M-30 -36 v38 M-49 -17 h38 M-43 -30 l26 26 M-17 -30 l-26 26",
    )
    :meadow => (
      "M-16 0 v-18 h32 v18 Z M-44 8 q-8 0 -9 -8 l11 1 v-9 q4 -4 8 1 l-4 1 q3 14 -6 14 Z",
      "M-22 -17 l22 -18 l22 18 Z",
      "M-5 0 v-8 q5 -8 10 0 v8 Z M20 -9 h36 M26 0 v-14 M38 1 v-14 M50 2 v-14",
    )
    :ferry => (
      "M-20 0 v-24 h44 v24 Z",
      "M-26 -23 l12 -17 h32 l12 17 Z M-132 6 h50 q-6 12 -16 12 h-20 q-10 -2 -14 -12 Z",
      "M-10 0 v-16 h11 v16 Z M8 -9 v-8 h9 v8 Z M-20 0 h-76 M-92 -5 v11 M-66 -5 v13",
    )
    :bridge => none
  }
}
