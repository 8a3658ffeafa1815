// The reader, looking over the top of the book.
import ../rules/reader { Reader }

type Look = curious | astonished | suspicious | moved

// The look comes from the latest chapter alone.
fn look_of(reader: Reader) -> Look {
  latest = reader.notes_on(reader.narrators.size)
  suspicion = latest.sum(note => note.effect().suspicion)
  sympathy = latest.sum(note => note.effect().sympathy)
  if sympathy > max(suspicion, 0) { return :moved }
  if latest.any(note => note.is_surprise) { return :astonished }
  if suspicion > 0 { :suspicious } else { :curious }
}

table eyebrows(look: Look) -> Str {
  :curious    => "M-15 -11 q5 -3 10 -1 M5 -15 q5 -4 10 0"
  :astonished => "M-15 -15 q5 -6 10 -2 M5 -17 q5 -4 10 2"
  :suspicious => "M-16 -13 l12 4 M16 -15 l-12 3 M-14 -2 h10 M4 -2 h10"
  :moved      => "M-16 -9 l11 -5 M16 -9 l-11 -5"
}

pub view ReaderFace(reader: Reader) {
  live look = look_of(reader)
  live pupil = if @look == :astonished { 3.4 } else { 1.8 }

  <svg
    class="reader-face"
    viewBox="-36 -38 72 76"
    role="img"
    aria-label="The reader looks {@look.name}"
  >
    <circle class="paper" r="22"/>
    <path
      class="solid"
      d="M-22 0 Q-30 -24 -12 -27 Q-6 -37 4 -30 Q30 -32 22 0 Q20 -18 10 -22 Q-18 -24 -22 0 Z"
    />
    <path d="M-2 0 a7 7 0 1 0 0 .1 h4 a7 7 0 1 0 0 -.1 {eyebrows(@look)}"/>
    <circle class="solid" cx="-9" r={@pupil}/>
    <circle class="solid" cx="9" r={@pupil}/>
    if @look == :moved { <path class="tear" d="M16 4 q-5 7 0 8 q5 -1 0 -8 Z"/> }
    <path class="book" d="M0 17 L-29 11 V31 L0 37 L29 31 V11 Z V37"/>
    <path class="paper" d="M-29 19 a4 5 0 1 0 .1 0 M29 19 a4 5 0 1 0 .1 0"/>
  </svg>
}
