// One passage as a round picture, of radius 100. A friend is drawn in a glow, an enemy looms out
// of the dark, and hearsay is left uncolored.
import ../rules/opinion
import ../rules/story { Kind, Passage, Person }
import ./people { Head, Mood }
import ./staging

pub view Vignette(passage: Passage) {
  live scene = passage.scene
  live prop = staging.prop(@scene)
  live drawing = @prop.drawing()

  <g
    class="vignette person-{@scene.actor.name} slant-{passage.slant.name}"
    class.hearsay={passage.source != :witnessed}
  >
    <circle class="backdrop" r="100"/>
    if passage.slant == :fond { <circle class="rays" r="50" pathLength="36"/> }
    if passage.slant == :harsh {
      <path
        class="gloom"
        d="M-80 60 A100 100 0 0 1 50 -87 l-30 28 l26 -2 l-32 30 l20 4 l-28 24 l14 12 l-18 18 l10 33 Z"
      />
    }
    <path class="ground" d="M-83 56 Q0 46 83 56 A100 100 0 0 1 -83 56 Z"/>
    <g class="prop" data-prop={@prop.name} transform="translate(43 58) scale(1.08)">
      <path class="shape" d={@drawing.shape} fill={@drawing.color}/>
      <path d={@drawing.lines}/>
    </g>
    <g transform="translate(-38 70) scale({stature(passage)})">
      <Figure person={@scene.actor} kind={@scene.kind} mood={mood(passage)}/>
    </g>
    <circle class="rim" r="100"/>
    if passage.source is :told_by(teller) {
      <g class="teller" data-teller={teller.name} transform="translate(72 -74)">
        <path class="badge-back" d="M-24 12 A27 27 0 1 1 -12 24 L-30 30 Z"/>
        <g transform="translate(0 3) scale(.75)"><Head person={teller} mood={:calm}/></g>
      </g>
    }
  </g>
}

fn stature(passage: Passage) -> F64 {
  height = if passage.scene.actor == :girl { 0.86 } else { 1.0 }
  if passage.slant == :harsh { height * 1.08 } else { height }
}

fn mood(passage: Passage) -> Mood {
  kind = passage.scene.kind
  if passage.slant == :harsh { return :scowling }
  if kind is :kindness | :alibi { return :gentle }
  if passage.slant == :plain and opinion.impact(kind).suspicion > 0 { :calm } else { :sorry }
}

// A figure stands on the origin, and faces its prop on the right.
view Figure(person: Person, kind: Kind, mood: Mood) {
  (elbow, hand_x, hand_y) = gesture(kind)

  <path class="legs" d="M-8 -26 v24 h-5 M8 -26 v24 h7"/>
  if person is :reeve | :ferryman {
    <path class="coat" d="M-22 -24 L-19 -72 Q0 -90 19 -72 L22 -24 H4 L0 -40 L-4 -24 Z"/>
    <path d="M0 -62 h.1 M0 -54 h.1 M0 -46 h.1" stroke-width="3"/>
  } else {
    <path class="coat" d="M-27 -11 Q-22 -40 -18 -72 Q0 -90 18 -72 Q22 -40 27 -11 Q0 -5 -27 -11 Z"/>
    <path class="apron" d="M-11 -54 h22 l5 36 q-16 4 -32 0 Z"/>
  }
  <Arm path="M-16 -71 Q-34 -54 -15 -46" x={-15} y={-46}/>
  <Arm path="M16 -71 Q{elbow} {hand_x} {hand_y}" x={hand_x} y={hand_y}/>
  <g transform="translate(1 -99) rotate(5) scale(1.25)"><Head person={person} mood={mood}/></g>
}

view Arm(path: Str, x: Int, y: Int) {
  <path d={path} stroke-width="11"/>
  <path class="sleeve" d={path}/>
  <circle class="hand" cx={x} cy={y} r="5"/>
}

// Where the nearer arm bends, and where its hand ends up.
table gesture(kind: Kind) -> (Literal, Int, Int) {
  :omen or :courage                        => ("40 -76", 42, -104)
  :kindness or :alibi or :amends           => ("28 -54", 46, -60)
  :errand or :cause or :lapse or :cover_up => ("32 -64", 42, -44)
  :burden or :flinch                       => ("34 -48", 6, -62)
}
