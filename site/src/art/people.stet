// The five faces. A head is drawn around the origin, and is about 40 units across.
import ../rules/story { Person }

pub type Mood = calm | gentle | scowling | sorry

pub view Portrait(person: Person) {
  <svg class="portrait person-{person.name}" viewBox="-36 -40 72 72" aria-hidden="true">
    <Bust person={person}/>
  </svg>
}

pub view Bust(person: Person) {
  <g class="drawn person-{person.name}">
    <path class="coat" d="M-27 34 Q-26 17 -8 15 H8 Q26 17 27 34 Z"/>
    <Head person={person} mood={:calm}/>
  </g>
}

pub view Head(person: Person, mood: Mood) {
  <g class="drawn person-{person.name}">
    <ellipse class="skin" rx="14" ry="16"/>
    match person {
      :builder => <BunAndSpectacles/>
      :reeve => <TallHatAndChain/>
      :miller => <MobCap/>
      :ferryman => <HatAndBeard/>
      :girl => <Braids/>
    }
    <path class="eyes" d="M-5.5 0 v.6 M5.5 0 v.6"/>
    <path d="M0 2 l1.5 3.5 h-2 {expression(mood)}"/>
  </g>
}

// The eyebrows, and then the mouth.
table expression(mood: Mood) -> Str {
  :calm     => "M-8 -4.5 h5 M3 -4.5 h5 M-3 10 h6"
  :gentle   => "M-8 -4 q2.5 -2 5 -1 M3 -5 q2.5 -1 5 1 M-4 9 q4 3.5 8 0"
  :scowling => "M-9 -6 l7 3.5 M9 -6 l-7 3.5 M-4 11 q4 -3 8 0"
  :sorry    => "M-9 -3 l6 -2.5 M9 -3 l-6 -2.5 M-3 11 q3 -2 6 0"
}

view BunAndSpectacles() {
  <circle class="dark-hair" cy="-22" r="7"/>
  <path class="pencil" d="M-13 -28 l26 8"/>
  <path class="dark-hair" d="M-14 3 Q-19 -18 0 -18 Q19 -18 14 3 Q12 -9 2 -12 Q-11 -9 -14 3 Z"/>
  <path class="fine" d="M-1 1 a4.5 4.5 0 1 0 0 .1 h2 a4.5 4.5 0 1 0 0 -.1"/>
}

view TallHatAndChain() {
  <path class="gray-hair" d="M-14 -9 q-6 12 1 20 q4 -8 2 -20 Z M14 -9 q6 12 -1 20 q-4 -8 -2 -20 Z"/>
  <path class="dark-hair" d="M-12 -12 l-2 -22 h28 l-2 22 h8 v3 h-40 v-3 Z"/>
  <path class="coat" d="M-12 -12 v-5 h24 v5 Z"/>
  <path class="chain" d="M-12 18 q12 15 24 0"/>
}

view MobCap() {
  <path class="linen" d="M-16 -6 C-28 -32 28 -32 16 -6 Z"/>
  <path
    class="linen"
    d="M-19 -1 Q-18 -15 0 -15 Q18 -15 19 -1 q-5 0 -7 -6 q-4 1 -7 -2 q-5 2 -10 0 q-3 3 -7 2 q-2 6 -7 6 Z"
  />
  <path class="cheeks" d="M-8.5 6 h.1 M8.5 6 h.1"/>
}

view HatAndBeard() {
  <path class="gray-hair" d="M-14 1 Q-16 22 0 27 Q16 22 14 1 Q10 9 0 6.5 Q-10 9 -14 1 Z"/>
  <path
    class="coat"
    d="M-25 -4 Q-18 -11 -14 -12 Q-12 -25 0 -25 Q12 -25 14 -12 Q18 -11 25 -4 Q0 -12 -25 -4 Z"
  />
}

view Braids() {
  <path
    class="red-hair"
    d="M-13 0 q-9 4 -5 9 q-6 5 -2 9 q-4 5 0 9 q7 -3 5 -8 q5 -4 2 -9 Z M13 0 q9 4 5 9 q6 5 2 9 q4 5 0 9 q-7 -3 -5 -8 q-5 -4 -2 -9 Z"
  />
  <path
    class="red-hair"
    d="M-14 3 Q-19 -19 0 -19 Q19 -19 14 3 L11 -8 L6 -7 L3 -10 L-2 -7 L-6 -9 L-11 -7 Z"
  />
  <path class="fine" d="M-9 5 h.1 M-7 6.5 h.1 M9 5 h.1 M7 6.5 h.1"/>
}
