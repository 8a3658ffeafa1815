// The proofs end at an account and a reader. These tests read back what the page makes of them.
import test_tabs { BrowserTab, css }
import ./art/staging
import ./place { Address, Place }
import ./playing { open_book, pick, strike, tell }
import ./rules/full_chapter { FullChapter }
import ./rules/handover { Handover, handover_after }
import ./rules/narration { answer, narrate }
import ./rules/pencil { Choice, Mark }
import ./rules/story { Account, Person, Scene }
import ./rules/village { Village }
import ./words/prose
import ./words/script
import ./words/spoilers { spoilers }
import ./words/voices

with test_tabs

// A chapter's heading and its opening come before its first passage.
fn line_of(position: Int) -> Text { ".chapter > .line:nth-child({position + 3})" }

// The handover that this choice would have, in a chapter of the edition at such an address.
fn handover_in(number: Int, told: Str, chapter: Int, choice: Choice, marks: Str = "") -> Handover? {
  here = Place.parse(Address { village: "{number}", told, marks })
  handover_after(Village(here.number), here.edition[..chapter - 1], choice)
}

fn expect_prose(tab: BrowserTab, account: Account, handover: Handover?) {
  opening = prose.opening(FullChapter { account, handover })
  usual = voices.opening(account.narrator, account.chapter)
  expect opening.starts_with(usual) and (opening == usual) == (handover is none)
  expect tab.texts(css(".opening")) == [opening]
  expect tab.texts(css(".passage"))
    == List.filled_by(account.passages.size, position => prose.paragraph(account, position).text())
}

fn expect_drawing(tab: BrowserTab, account: Account) {
  expect tab.count(css(".vignette")) == account.passages.size
  for position, passage in account.passages {
    // Each passage draws a pin, and then its vignette.
    vignette = ".plate > g:nth-of-type({2 * position + 2}) > .vignette"
    figure = "{vignette}.person-{passage.scene.actor.name}.slant-{passage.slant.name}"
    expect tab.attribute(css("{figure} .prop"), "data-prop") == staging.prop(passage.scene).name
    match passage.source {
      :witnessed => expect tab.count(css("{vignette}.hearsay, {vignette} .teller")) == 0
      :told_by(teller) =>
        expect tab.attribute(css("{vignette}.hearsay .teller"), "data-teller") == teller.name
    }
  }
}

// After its title, the description has a sentence for each passage, and no more.
fn expect_description(tab: BrowserTab, account: Account) {
  label = tab.attribute(css(".plate"), "aria-label") else panic("a plate has a description")
  sentences = label.split('.').list()
  expect sentences.size == account.passages.size + 2
  for position, passage in account.passages {
    credit = if passage.source is :told_by(teller) {
      "Heard from {teller.first_name}: "
    } else {
      ""
    }

    expect sentences[position + 1].trim() == "{credit}{script.of(passage.scene).gist}"
  }
}

fn expect_slips(tab: BrowserTab, account: Account) {
  for position, passage in account.passages {
    standing = match passage.source {
      :told_by(_) => "Hearsay"
      :witnessed if passage.scene.actor == account.narrator => "Own word"
      :witnessed => "Eyewitness"
    }

    expect tab.has_text(css("{line_of(position)} .standing"), standing)
    expect tab.texts(css("{line_of(position)} .gist")) == [script.of(passage.scene).gist]
  }
}

test "each of a village's thirty drafts prints and draws its account, and tells the reader nothing" {
  set_time_limit(120s)
  (number, chapter) = (each(671, 9999), each(1..=6))
  tab = open_book("gmrfb".first_bytes(chapter - 1), chapter, village: number)
  mind = css(".verdict, .sympathy, .suspicion, .brief li")
  unmoved = tab.texts(mind)
  for narrator in Person.all {
    pick(tab, narrator)
    account = narrate(Village(number), narrator, chapter)
    expect_prose(tab, account, handover_in(number, "gmrfb", chapter, Choice { narrator }))
    expect_drawing(tab, account)
    expect_description(tab, account)
    expect_slips(tab, account)
    expect tab.texts(mind) == unmoved and tab.count(css(".note")) == 0
  }
}

const promises = [
  ("stirs suspicion", "suspicion +"), ("eases suspicion", "suspicion −"),
  ("wins sympathy", "sympathy +"), ("loses sympathy", "sympathy −"),
]

fn expect_promise_kept(tab: BrowserTab, slip: Str, position: Int) {
  tally = tab.texts(css("{line_of(position)} .tally")).join("")
  for (promise, change) in promises {
    if slip.ends_with(promise) { expect tally.contains(change) }
  }

  if slip.contains("already read") or slip.ends_with("changes nothing") { expect tally == "" }
  expect slip.contains("a revelation") == (tab.count(css("{line_of(position)} .surprise")) == 1)
}

test "whatever a slip promises is what happens when the reader gets the draft" {
  set_time_limit(120s)
  (number, chapter) = (each(2, 3, 49), each(1..=6))
  tab = open_book("bfrmg".first_bytes(chapter - 1), chapter, village: number)
  for narrator in Person.all {
    pick(tab, narrator)
    slips = tab.texts(css(".standing"))
    tell(tab, narrator)
    for position, slip in slips { expect_promise_kept(tab, slip, position) }
    tab.back()
  }
}

test "every answer in a chapter is printed and drawn in its place, and does what its slip said" {
  set_time_limit(120s)
  (narrator, chapter, position) =
    each((Person.miller, 3, 0), (Person.builder, 5, 2), (Person.girl, 6, 1))
  tab = open_book("bfmmbg", chapter, village: 49, marks: "21")
  for about in Person.all {
    var account = narrate(Village(49), narrator, chapter)
    account.passages[position] = answer(Village(49), narrator, chapter, about) else continue
    strike(tab, position + 1)
    slip = tab.texts(css("#answer-{about.name} .standing")).join("")
    tab.click("Ask about {about.first_name}")
    choice = Choice { narrator, mark: Mark { position, about } }
    expect_prose(tab, account, handover_in(49, "bfmmbg", chapter, choice, marks: "21"))
    expect_drawing(tab, account)
    expect_description(tab, account)
    expect_promise_kept(tab, slip, position)
    tab.back()
  }
}

test "a surprise stands beside each revelation's first printing, on the desk and in the edition" {
  set_time_limit(120s)
  number = each(2, 671, 9999)
  tab = open_book("gmmrfm", 1, village: number)
  var printed = List<Scene>(), lines = List<Text>()
  for i, narrator in [Person.girl, :miller, :miller, :reeve, :ferryman, :miller] {
    account = narrate(Village(number), narrator, i + 1)
    expect_prose(tab, account, handover_in(number, "gmmrfm", i + 1, Choice { narrator }))
    for position, passage in account.passages {
      is_surprise = passage.scene.kind.is_revelation and not printed.has(passage.scene)
      expect tab.count(css("{line_of(position)} .surprise")) == if is_surprise { 1 } else { 0 }
      printed.push(passage.scene)
    }

    lines.append(tab.texts(css(".chapter > .line")))
    tab.click(if account.chapter < 6 { "Next chapter" } else { "Read the review" })
  }

  expect tab.texts(css(".chapter > .line")) == lines

  // Each of these editions does repeat a revelation.
  revelations = printed.filter(scene => scene.kind.is_revelation)
  expect Set.of(revelations).size < revelations.size
}

test "nothing that the page shows of the reader's mind knows of a later chapter" {
  (number, chapter) = (each(1, 671, 9999), each(1..=5))
  tab = open_book("bbfbgm", chapter, village: number)
  mind = tab.texts(css(".note, .verdict, .banks text"))
  expect mind.size > 15 and spoilers(mind.join(" "), chapter) == []
}
