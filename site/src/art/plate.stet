// A chapter's illustration. Like the prose, it's given only the narrator's account.
import ../rules/story { Account, Passage, Person }
import ../words/names
import ../words/script
import ./sites { Building, Site }
import ./staging
import ./valley { Valley, Weather }
import ./vignette { Vignette }

const width = 800
const vignette_spacing = 250

pub view Plate(account: Account) {
  <svg
    class="plate person-{account.narrator.name}"
    viewBox="0 0 {width} 478"
    role="img"
    aria-label={description(account)}
  >
    // The inner svg crops the landscape to its frame.
    <svg width={width} height="380">
      <g transform={if is_mirrored(account.narrator) { "translate({width} 0) scale(-1 1)" }}>
        <Valley chapter={account.chapter}/>
        for site in Site.all {
          <Building site={site} is_noticed={is_noticed(account, site)}/>
        }
        <Weather chapter={account.chapter}/>
      </g>
    </svg>
    <rect class="frame" x="1" y="1" width={width - 2} height="379"/>
    for position, passage in account.passages key position {
      x = width / 2 + (2 * position + 1 - account.passages.size) * vignette_spacing / 2
      <Number
        position={position}
        x={pin_x(account, position)}
        y={staging.site(passage.scene).y - 62}
      />
      <g transform="translate({x} 374)">
        <Vignette passage={passage}/>
        <Number position={position} x={0} y={86}/>
      </g>
    }
  </svg>
}

view Number(position: Int, x: Int, y: Int) {
  <g class="pin" transform="translate({x} {y})">
    <circle r="13"/>
    <text y="6">"{position + 1}"</text>
  </g>
}

// Everyone puts their own bank first, so those who live across the river see it mirrored.
fn is_mirrored(narrator: Person) -> Bool { sites.home(narrator).x > width / 2 }

fn is_noticed(account: Account, site: Site) -> Bool {
  site == sites.home(account.narrator)
    or account.passages.any(passage => staging.site(passage.scene) == site)
}

// Pins that share a site stand side by side.
fn pin_x(account: Account, position: Int) -> Int {
  site = staging.site(account.passages[position].scene)
  earlier = account.passages[..position].count(passage => staging.site(passage.scene) == site)
  x = if is_mirrored(account.narrator) { width - site.x } else { site.x }
  x + 28 * earlier
}

fn description(account: Account) -> Text {
  captions = account.passages.map(caption).join(" ")
  "{names.of_chapter(account.chapter)}, as {account.narrator.first_name} tells it. {captions}"
}

fn caption(passage: Passage) -> Text {
  gist = script.of(passage.scene).gist
  match passage.source {
    :witnessed => "{gist}."
    :told_by(teller) => "Heard from {teller.first_name}: {gist}."
  }
}

// The title page's picture is from nobody's point of view.
pub view Frontispiece() {
  <svg
    class="plate frontispiece"
    viewBox="0 0 {width} 380"
    role="img"
    aria-label="A broken bridge between the two halves of a village, at night"
  >
    <Valley chapter={story.night_of_the_fall}/>
    for site in Site.all { <Building site={site} is_noticed={true}/> }
    <Weather chapter={story.night_of_the_fall}/>
  </svg>
}
