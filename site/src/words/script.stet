// The words for each scene.
import ../rules/story { Scene }
import ./scenes/builder
import ./scenes/ferryman
import ./scenes/girl
import ./scenes/miller
import ./scenes/reeve

// A scene may be read without any other, so each of these has to stand alone. None may name
// another of the five, or lean on what a different scene discloses.
pub data Script {
  // One line, for the editor.
  gist: Literal,
  // The scene as anyone else tells it, and as its actor does.
  told: Literal,
  own: Literal,
  // What a friend adds, and what an enemy does.
  fond: Literal,
  harsh: Literal,
  // What the reader writes on first meeting it.
  note: Literal,
}

pub fn of(scene: Scene) -> Script {
  match scene.actor {
    :builder => builder.scene(scene.kind)
    :reeve => reeve.scene(scene.kind)
    :miller => miller.scene(scene.kind)
    :ferryman => ferryman.scene(scene.kind)
    :girl => girl.scene(scene.kind)
  }
}
