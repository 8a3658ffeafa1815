// The valley as anyone in it could see it: the season, the river and the bridge. It's 800 by 380.
import ../rules/story { Chapter }

const trees = [
  (18, 176), (128, 128), (236, 146), (262, 140), (520, 136), (640, 128), (662, 134), (775, 200),
  (748, 222), (30, 300), (770, 310),
]

pub view Valley(chapter: Chapter) {
  <g class="valley season-{chapter}">
    <rect class="sky" width="800" height="380"/>
    <Heavens chapter={chapter}/>
    <path
      class="hills"
      d="M0 96 Q70 46 160 82 T330 92 Q410 66 480 96 Q580 40 680 78 T800 70 V200 H0 Z"
    />
    <path class="land" d="M0 128 Q140 96 300 134 Q400 142 500 132 Q660 96 800 122 V380 H0 Z"/>
    <path
      class="furrows"
      d="M690 196 q50 -16 110 -12 M680 206 q50 -16 120 -12 M10 262 q40 -10 90 -4 M0 274 q40 -12 90 -6 M190 124 q40 2 70 8 M560 128 q30 -8 60 -8"
    />
    <path class="road" d="M0 200 Q140 214 262 186 M538 186 Q640 200 800 262"/>
    <path
      class="river"
      d="M384 138 Q392 160 340 186 Q280 226 272 262 Q250 320 130 380 H690 Q570 320 540 262 Q520 220 462 186 Q412 160 408 138 Z"
    />
    <path
      class="ripples"
      d="M320 256 q10 -5 20 0 t20 0 M430 262 q10 -5 20 0 t20 0 t20 0 M276 296 q10 -5 20 0 t20 0 M490 300 q10 -5 20 0 t20 0 M370 312 q10 -5 20 0 t20 0 t20 0 M250 350 q10 -5 20 0 t20 0 t20 0 M480 354 q10 -5 20 0 t20 0 t20 0"
    />
    for (x, y) in trees key x { <Tree x={x} y={y}/> }
    <Bridge chapter={chapter}/>
  </g>
}

// The weather is drawn last, so that it falls in front of the buildings.
pub view Weather(chapter: Chapter) {
  if chapter == story.inquest {
    <path class="snow" d={scatter("h.1")}/>
  } else if chapter >= 4 {
    <path class="rain" d={scatter("l-6 18")}/>
  }
}

// Repeats one stroke all over the picture, in a way that looks random.
fn scatter(stroke: Str) -> Text {
  List.filled_by(130, i => "M{10 + i * i * 37 % 787} {i * 83 % 359} {stroke}").join(" ")
}

view Heavens(chapter: Chapter) {
  if chapter == story.night_of_the_fall {
    <path class="sun" d="M590 18 a22 22 0 1 0 22 32 a19 19 0 0 1 -22 -32 Z"/>
  } else if chapter != 4 {
    <circle class="sun" cx={170 + chapter * 80} cy={if chapter == 2 { 40 } else { 62 }} r="26"/>
  }
  <path
    class="clouds"
    d="M70 46 q4 -16 22 -12 q12 -20 34 -4 q22 -4 26 16 Z M650 42 q6 -14 20 -10 q14 -18 32 -2 q20 -2 22 12 Z M440 34 q6 -12 18 -8 q12 -12 24 0 q14 -2 16 8 Z"
  />
}

view Tree(x: Int, y: Int) {
  <g transform="translate({x} {y}) scale({F64(y) / 170.0})">
    <path class="leaves" d="M-11 -10 q-10 -8 -1 -16 q0 -14 12 -13 q12 -1 12 13 q9 8 -1 16 Z"/>
    <path d="M0 0 v-26 M0 -12 l-6 -8 M0 -16 l6 -8"/>
  </g>
}

view Bridge(chapter: Chapter) {
  <g class="bridge">
    match chapter {
      1 => {
        <path
          class="stone"
          d="M268 232 v-22 h34 v22 Z M268 210 l8 -7 h34 l-8 7 M310 203 v21 l-8 8 v-22"
        />
        <path class="timber" d="M256 232 v-62 M544 232 v-62"/>
        <Bunting/>
      }
      2 => {
        <path
          class="timber"
          d="M374 240 v-76 M426 240 v-76 M366 178 h68 M374 178 l52 40 M262 200 l24 -72 l20 72 M270 150 l70 -26"
        />
        <path
          class="stone"
          d="M256 236 v-42 h46 v42 Z M384 242 v-50 h32 v50 l-16 6 Z M498 236 v-42 h46 v42 Z M338 125 v30 h-10 v14 h20 v-14 h-10"
        />
        <path
          class="joints"
          d="M256 208 h46 M256 222 h46 M280 194 v14 M270 208 v14 M384 208 h32 M384 224 h32 M400 208 v40 M498 208 h46 M498 222 h46 M520 208 v14"
        />
      }
      3 | 4 => {
        <path
          class="stone whole"
          d="M250 236 V176 Q400 128 550 176 V236 H498 C498 168 416 162 416 242 L400 248 L384 242 C384 162 302 168 302 236 Z"
        />
        <path
          class="joints"
          d="M250 187 Q400 139 550 187 M400 206 v42 M258 206 h18 M266 220 h18 M524 206 h18 M516 220 h18 M390 178 h20"
        />
        <path
          class="voussoirs"
          d="M298 236 C298 162 388 156 388 238 M502 236 C502 162 412 156 412 238"
        />
        if chapter == 4 {
          <path class="timber" d="M256 174 v-52 M544 174 v-52"/>
          <g transform="translate(0 -50)"><Bunting/></g>
        }
      }
      else => <Ruin/>
    }
  </g>
}

view Bunting() {
  <path d="M256 172 Q400 196 544 172"/>
  for i in 1..12 {
    sag = F64(i * (12 - i)) / 3.0
    <path class="flag" d="M{250 + i * 24} {172.0 + sag} h12 l-6 13 Z"/>
  }
}

view Ruin() {
  <path
    class="stone broken"
    d="M250 236 V176 Q296 161 340 156 l-6 12 l9 7 l-11 12 Q302 196 302 236 Z M550 236 V176 Q512 164 476 159 l7 11 l-10 8 l6 15 Q498 204 498 236 Z"
  />
  <path
    class="stone"
    d="M380 244 l8 -34 l10 7 l9 -9 l12 6 l-3 32 Z M338 246 l6 -18 l22 8 l-2 12 Z M456 250 l4 -15 l19 3 l2 13 Z"
  />
  <path
    class="joints"
    d="M250 187 Q292 173 334 168 M550 187 Q516 176 483 170 M258 206 h18 M266 220 h18 M524 206 h18 M516 220 h18"
  />
  <path
    class="timber"
    d="M422 244 a16 16 0 1 1 29 2 M437 238 l-14 -7 M437 238 l-2 -16 M437 238 l13 -9"
  />
}
