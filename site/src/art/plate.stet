// A chapter's illustration. Like the prose, it's given only the narrator's account.
import ../rules/story { Account, Person }
import ../words/names
import ./sites { Building, Site }
import ./valley { Valley, Weather }

const width = 800

// Everyone puts their own bank first, so those who live across the river see it mirrored.
fn is_mirrored(narrator: Person) -> Bool { sites.home(narrator).x > width / 2 }

pub view Plate(account: Account) {
  <svg
    class="plate person-{account.narrator.name}"
    viewBox="0 0 {width} 478"
    role="img"
    aria-label="{names.of_chapter(account.chapter)}, as {account.narrator.first_name} saw it"
  >
    // The inner svg crops the landscape to its frame.
    <svg width={width} height="380">
      <g transform={if is_mirrored(account.narrator) { "translate({width} 0) scale(-1 1)" }}>
        <Valley chapter={account.chapter}/>
        for site in Site.all {
          <Building site={site} is_noticed={site == sites.home(account.narrator)}/>
        }
        <Weather chapter={account.chapter}/>
      </g>
    </svg>
    <rect class="frame" x="1" y="1" width={width - 2} height="379"/>
  </svg>
}
