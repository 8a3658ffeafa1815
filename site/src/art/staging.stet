// Where each scene is set, and what its actor is drawn with.
import ../rules/story { Kind, Person, Scene }
import ./props { Prop }
import ./sites { Site }

pub fn site(scene: Scene) -> Site { setting(scene.actor, scene.kind).0 }

pub fn prop(scene: Scene) -> Prop { setting(scene.actor, scene.kind).1 }

table setting(actor: Person, kind: Kind) -> (Site, Prop) {
  :builder  | :omen     => (:chapel, :flood_mark)
  :builder  | :kindness => (:lodge, :stone)
  :builder  | :burden   => (:lodge, :shoe)
  :builder  | :errand   => (:lodge, :brazier)
  :builder  | :cause    => (:bridge, :book)
  :builder  | :lapse    => (:bridge, :timber)
  :builder  | :alibi    => (:bridge, :stones)
  :builder  | :courage  => (:bridge, :rope)
  :builder  | :flinch   => (:lodge, :chest)
  :builder  | :amends   => (:chapel, :headstone)
  :builder  | :cover_up => (:ferry, :book)
  :reeve    | :omen     => (:inn, :tankard)
  :reeve    | :kindness => (:hall, :book)
  :reeve    | :burden   => (:hall, :teacup)
  :reeve    | :errand   => (:hall, :chest)
  :reeve    | :cause    => (:bridge, :paint)
  :reeve    | :lapse    => (:hall, :coins)
  :reeve    | :alibi    => (:hall, :chest)
  :reeve    | :courage  => (:inn, :lantern)
  :reeve    | :flinch   => (:hall, :shutters)
  :reeve    | :amends   => (:chapel, :gate)
  :reeve    | :cover_up => (:hall, :book)
  :miller   | :omen     => (:hall, :wheel)
  :miller   | :kindness => (:lodge, :loaves)
  :miller   | :burden   => (:mill, :wheel)
  :miller   | :errand   => (:mill, :spade)
  :miller   | :cause    => (:mill, :sluice)
  :miller   | :lapse    => (:mill, :sacks)
  :miller   | :alibi    => (:meadow, :reeds)
  :miller   | :courage  => (:bridge, :knife)
  :miller   | :flinch   => (:mill, :sacks)
  :miller   | :amends   => (:mill, :loaves)
  :miller   | :cover_up => (:mill, :boots)
  :ferryman | :omen     => (:bridge, :stone)
  :ferryman | :kindness => (:ferry, :boat)
  :ferryman | :burden   => (:ferry, :boat)
  :ferryman | :errand   => (:bridge, :iron_bar)
  :ferryman | :cause    => (:bridge, :stones)
  :ferryman | :lapse    => (:inn, :tankard)
  :ferryman | :alibi    => (:ferry, :logs)
  :ferryman | :courage  => (:bridge, :boat)
  :ferryman | :flinch   => (:ferry, :boat)
  :ferryman | :amends   => (:ferry, :reeds)
  :ferryman | :cover_up => (:inn, :keg)
  :girl     | :omen     => (:chapel, :chalk)
  :girl     | :kindness => (:meadow, :goose)
  :girl     | :burden   => (:meadow, :letter)
  :girl     | :errand   => (:meadow, :knife)
  :girl     | :cause    => (:meadow, :logs)
  :girl     | :lapse    => (:meadow, :pegs)
  :girl     | :alibi    => (:meadow, :rope)
  :girl     | :courage  => (:chapel, :bell)
  :girl     | :flinch   => (:meadow, :hut)
  :girl     | :amends   => (:bridge, :candle)
  :girl     | :cover_up => (:meadow, :goose)
}
