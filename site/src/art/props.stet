// The things that people are drawn with. Each stands on the origin, and is about 70 units wide.

pub type Prop =
  | flood_mark
  | chalk
  | stone
  | stones
  | headstone
  | shoe
  | boots
  | brazier
  | book
  | letter
  | timber
  | logs
  | rope
  | chest
  | tankard
  | teacup
  | paint
  | coins
  | lantern
  | shutters
  | gate
  | wheel
  | loaves
  | sacks
  | spade
  | sluice
  | reeds
  | boat
  | iron_bar
  | keg
  | goose
  | knife
  | pegs
  | bell
  | candle
  | hut

// The shape is filled with the color, and the lines are drawn over that.
pub data Drawing { color: Literal, shape: Literal, lines: Literal }

pub fn Prop.drawing(self) -> Drawing {
  match self {
    :flood_mark => Drawing {
      color: "#ddd2ba",
      shape: "M-30 0 v-84 h60 v84 Z",
      lines: "M-24 -62 q6 -6 12 0 t12 0 t12 0 t12 0 M0 -54 v16 M-5 -48 l5 -6 l5 6 M-30 -28 h60 M-30 -14 h60 M-10 -28 v14 M10 -14 v14",
    }
    :chalk => Drawing {
      color: "#ddd2ba",
      shape: "M-34 0 v-72 h68 v72 Z",
      lines: "M-28 -34 v-18 l20 -7 l-2 10 q-10 2 -10 15 Z M28 -34 v-18 l-18 -7 l1 10 q9 2 9 15 Z M-26 -26 q6 -5 13 0 t13 0 t13 0 t13 0 M-34 -14 h68 M6 -14 v14",
    }
    :stone => Drawing {
      color: "#ddd2ba",
      shape: "M-30 0 v-32 l12 -10 h48 v32 l-12 10 Z",
      lines: "M-30 -32 h48 v32 M18 -32 l12 -10 M-12 -24 v16 M0 -24 v16 M-12 -16 h12",
    }
    :stones => Drawing {
      color: "#b9b4a6",
      shape: "M-34 0 v-16 h68 v16 Z M-33 -16 l2 -16 h62 l1 16 Z M-12 -32 l2 -17 l22 2 v15 Z",
      lines: "M-12 0 v-16 M12 0 v-16 M-8 -16 v-16 M15 -16 v-16",
    }
    :headstone => Drawing {
      color: "#ddd2ba",
      shape: "M-20 0 l-10 -66 q30 -12 60 0 l-10 66 Z",
      lines: "M-20 -52 l4 16 l5 -11 l5 11 l4 -16 M4 -52 v16 M11 -52 v16 h9 M-12 -24 h24",
    }
    :shoe => Drawing {
      color: "#b5533c",
      shape: "M-18 0 v-22 q8 5 14 0 q3 10 16 11 q10 2 8 11 Z",
      lines: "M-18 -4 h38 M-5 -16 l5 -4 M-1 -12 l5 -4",
    }
    :boots => Drawing {
      color: "#7a5334",
      shape: "M-8 -4 v-46 h20 v30 q22 4 20 16 Z M-30 0 v-46 h20 v30 q22 4 20 16 Z",
      lines: "M-30 -38 h20 M-8 -42 h20",
    }
    :brazier => Drawing {
      color: "#ec8a32",
      shape: "M-20 -36 q-10 -18 4 -32 q0 12 6 12 q-4 -20 12 -34 q-2 18 10 26 q4 -4 3 -10 q16 20 5 38 Z",
      lines: "M-26 -36 h52 l-8 18 h-36 Z M-10 -36 l2 18 M10 -36 l-2 18 M-14 -18 l-8 18 M14 -18 l8 18",
    }
    :book => Drawing {
      color: "#fffaf0",
      shape: "M0 -44 q-16 -8 -34 -4 v-36 q18 -4 34 4 q16 -8 34 -4 v36 q-18 -4 -34 4 Z",
      lines: "M0 -80 v80 M-16 0 h32 M-27 -75 l20 3 M-27 -66 l20 3 M-27 -57 l20 3 M7 -72 l20 -3 M7 -63 l12 -2",
    }
    :letter => Drawing {
      color: "#fffaf0",
      shape: "M-28 -36 l-4 -38 l58 -6 l4 38 Z",
      lines: "M-32 -74 l31 20 l27 -26 M-1 -58 a4 4 0 1 0 .1 0",
    }
    :timber => Drawing {
      color: "#b98a54",
      shape: "M-30 0 l6 -72 h8 l-5 72 Z M-8 0 l34 -52 l7 5 l-31 47 Z",
      lines: "M-34 -72 q34 -26 68 0 M-34 -82 q34 -26 68 0",
    }
    :logs => Drawing {
      color: "#b98a54",
      shape: "M-22 -22 a11 11 0 1 0 .1 0 M0 -22 a11 11 0 1 0 .1 0 M22 -22 a11 11 0 1 0 .1 0 M-11 -41 a11 11 0 1 0 .1 0 M11 -41 a11 11 0 1 0 .1 0 M0 -60 a11 11 0 1 0 .1 0",
      lines: "M-22 -15 a4 4 0 1 0 4 4 M22 -15 a4 4 0 1 0 4 4 M-11 -34 a4 4 0 1 0 4 4 M0 -53 a4 4 0 1 0 4 4",
    }
    :rope => Drawing {
      color: "#d9b877",
      shape: "M0 -28 a30 14 0 1 0 .1 0 Z",
      lines: "M0 -24 a22 9 0 1 0 .1 0 M0 -20 a13 4 0 1 0 .1 0 M12 -18 C40 -70 -20 -80 -34 -52",
    }
    :chest => Drawing {
      color: "#a9733f",
      shape: "M-32 0 v-30 q0 -18 16 -18 h32 q16 0 16 18 v30 Z",
      lines: "M-32 -28 h64 M-20 0 v-47 M20 0 v-47 M-5 -33 h10 v14 h-10 Z",
    }
    :tankard => Drawing {
      color: "#c3c6c8",
      shape: "M-14 -34 v-32 h24 v32 Z M-32 -34 h64 v6 h-64 Z",
      lines: "M10 -60 q16 0 12 12 q-2 6 -12 6 M-15 -66 q2 -10 9 -5 q6 -8 11 0 q7 -2 6 5 M-24 -28 v28 M24 -28 v28",
    }
    :teacup => Drawing {
      color: "#fffaf0",
      shape: "M-16 -56 h30 q0 18 -15 18 t-15 -18 Z M-26 -38 h50 l-6 5 h-38 Z",
      lines: "M14 -53 q12 2 -3 10 M-6 -62 q-5 -7 0 -12 t0 -12 M5 -62 q-5 -7 0 -12 M-1 -33 v33 M-15 0 h28",
    }
    :paint => Drawing {
      color: "#3a3634",
      shape: "M-20 0 l-3 -32 h46 l-3 32 Z M4 -32 l14 -38 l5 2 l-10 36 Z M24 0 q8 -7 16 0 Z",
      lines: "M-23 -32 q20 -36 46 0",
    }
    :coins => Drawing {
      color: "#e6bb4c",
      shape: "M-28 0 v-21 h24 v21 Z M0 0 v-35 h24 v35 Z M-16 -45 a12 12 0 1 0 .1 0 Z",
      lines: "M-28 -7 h24 M-28 -14 h24 M0 -7 h24 M0 -14 h24 M0 -21 h24 M0 -28 h24 M-16 -39 v12",
    }
    :lantern => Drawing {
      color: "#f7d364",
      shape: "M-14 -34 l-4 -36 l18 -12 l18 12 l-4 36 Z",
      lines: "M-18 -70 h36 M-5 -70 v36 M5 -70 v36 M0 -94 a6 6 0 1 0 .1 0 M24 -60 l10 -3 M23 -44 l10 4 M0 -26 v10",
    }
    :shutters => Drawing {
      color: "#6d8f7a",
      shape: "M-28 -18 v-62 h56 v62 Z M-33 -18 h66 v6 h-66 Z",
      lines: "M0 -80 v62 M-22 -68 h16 M-22 -56 h16 M-22 -44 h16 M-22 -32 h16 M6 -68 h16 M6 -56 h16 M6 -44 h16 M6 -32 h16",
    }
    :gate => Drawing {
      color: "#e6bb4c",
      shape: "M0 -34 a8 8 0 1 0 .1 0 Z M-16 -62 q2 24 16 28 q14 -4 16 -28 h-4 q-2 20 -12 24 q-10 -4 -12 -24 Z",
      lines: "M-30 0 v-66 M-14 0 v-72 M14 0 v-72 M30 0 v-66 M-30 -56 h60 M-30 -10 h60",
    }
    :wheel => Drawing {
      color: "#b98a54",
      shape: "M0 -70 a34 34 0 1 0 .1 0 Z M0 -61 a25 25 0 1 1 -.1 0 Z",
      lines: "M0 -75 v78 M-39 -36 h78 M-28 -64 l56 56 M28 -64 l-56 56",
    }
    :loaves => Drawing {
      color: "#dba75e",
      shape: "M-26 -24 q-4 -24 14 -24 q12 0 12 24 q0 -30 16 -30 q14 2 10 30 Z M-32 -24 h64 l-8 24 h-48 Z",
      lines: "M-20 -38 l10 4 M8 -44 l10 4 M6 -36 l10 4 M-28 -12 h56 M-12 -24 l2 24 M12 -24 l-2 24",
    }
    :sacks => Drawing {
      color: "#efe4cc",
      shape: "M-32 0 q-8 -30 12 -44 l-5 -10 h20 l-5 10 q18 14 12 44 Z M4 0 q-6 -22 10 -32 l-4 -9 h18 l-4 9 q16 10 10 32 Z",
      lines: "M-21 -44 h12 M13 -32 h12 M-20 -26 l10 12 M-10 -26 l-10 12",
    }
    :spade => Drawing {
      color: "#9aa0a4",
      shape: "M-12 -30 h24 v18 q-12 22 -24 0 Z M-2 -30 v-46 h-8 v-5 h20 v5 h-8 v46 Z",
      lines: "M-30 0 q8 -12 18 -3 M12 -3 q12 -14 22 3",
    }
    :sluice => Drawing {
      color: "#8fbcd0",
      shape: "M-22 -46 h44 q0 30 18 46 h-72 q10 -16 10 -46 Z",
      lines: "M-24 -10 v-74 h48 v74 M-24 -70 h48 M-24 -58 h48 M0 -70 v-24 M-10 -94 h20 M-10 -40 q0 20 -6 34 M2 -40 v32 M12 -40 q2 22 10 34",
    }
    :reeds => Drawing {
      color: "#c9a04f",
      shape: "M-20 -44 q-10 -16 -4 -28 q10 12 4 28 M0 -56 q-7 -16 1 -30 q7 16 -1 30 M19 -42 q-3 -18 7 -28 q4 16 -7 28",
      lines: "M-14 0 l-6 -44 M0 0 v-56 M12 0 l7 -42 M-34 -14 q8 -7 17 0 t17 0 t17 0 t17 0",
    }
    :boat => Drawing {
      color: "#a9733f",
      shape: "M-40 -30 q40 10 80 -4 q-6 30 -26 30 h-32 q-16 -2 -22 -26 Z M-14 -66 l4 -2 l26 50 l8 18 l-7 3 l-7 -19 Z",
      lines: "M-34 -17 q34 7 68 -3 M-38 0 q9 -7 19 0 t19 0 t19 0 t19 0",
    }
    :iron_bar => Drawing {
      color: "#6c7278",
      shape: "M-22 -2 l36 -76 q8 -14 20 -2 l-4 4 q-7 -7 -11 1 l-36 75 Z",
      lines: "M-32 -10 l-6 -6 M-8 -6 l10 -3",
    }
    :keg => Drawing {
      color: "#a9733f",
      shape: "M-20 0 q-14 -28 0 -56 h40 q14 28 0 56 Z",
      lines: "M-25 -14 h50 M-25 -42 h50 M-8 0 q-5 -28 0 -56 M8 0 q5 -28 0 -56",
    }
    :goose => Drawing {
      color: "#fffaf0",
      shape: "M-4 -12 q-20 -2 -16 -24 q4 -12 0 -18 l-12 -3 l10 -5 q10 -10 14 4 q2 10 -2 22 q20 -6 42 -6 q-4 30 -36 30 Z",
      lines: "M-17 -59 h.1 M-4 -28 q10 10 22 -4 M-2 -12 v12 h-8 M7 -13 v13 h-6",
    }
    :knife => Drawing {
      color: "#c3c6c8",
      shape: "M-10 -46 l34 -42 q2 26 -24 50 Z M-9 -45 l7 6 l-16 20 l-7 -6 Z",
      lines: "M-14 -50 l18 15",
    }
    :pegs => Drawing {
      color: "#d9b877",
      shape: "M-28 0 l-5 -34 h8 Z M-9 0 l-2 -42 h8 Z M10 0 l-6 -36 h8 Z M26 0 l2 -40 h8 Z",
      lines: "M-30 -24 q10 6 22 -6 q8 10 16 4 q12 6 23 -4",
    }
    :bell => Drawing {
      color: "#e6bb4c",
      shape: "M-28 -40 q10 -8 10 -26 q2 -18 18 -18 t18 18 q0 18 10 26 Z M-6 -40 q6 14 12 0 Z",
      lines: "M-30 -90 h56 M0 -90 v6 M-21 -50 h42 M-30 -90 q-8 50 -2 88 M28 -74 q6 8 6 16",
    }
    :candle => Drawing {
      color: "#f7d364",
      shape: "M-6 -14 v-26 h12 v26 Z M0 -43 q-12 -8 0 -24 q12 16 0 24 Z",
      lines: "M-26 -16 q26 5 52 0 q-26 20 -52 0 M-34 0 q8 -7 17 0 t17 0 t17 0 t17 0 M-16 -58 l-8 -3 M16 -58 l8 -3",
    }
    :hut => Drawing {
      color: "#b98a54",
      shape: "M-28 0 v-36 h56 v36 Z M-36 -34 l36 -30 l36 30 Z",
      lines: "M-10 0 v-18 q10 -14 20 0 v18 M5 -10 h.1",
    }
  }
}
