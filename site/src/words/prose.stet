// Turns an account into paragraphs. It's given no village, so it can't say more than the narrator
// did.
import ../rules/full_chapter { FullChapter }
import ../rules/handover { Handover }
import ../rules/story { Account, Passage, Person }
import ./names
import ./script
import ./voices

// `lead` says how the narrator knows, `body` what happened, and `aside` what they make of it.
pub data Paragraph { lead: Text, body: Text, aside: Text }

pub fn Paragraph.text(self) -> Text { "{@lead} {@body} {@aside}".trim() }

pub fn opening(full: FullChapter) -> Text {
  words = voices.opening(full.account.narrator, full.account.chapter)
  handover = full.handover else return words
  "{words} {handover_sentence(full.account.narrator, handover)}"
}

fn handover_sentence(narrator: Person, handover: Handover) -> Text {
  claim result.contains(script.of(handover.scene).gist)
  claim if handover.source is :told_by(teller) { result.contains(teller.first_name) }

  gist = script.of(handover.scene).gist
  match handover.source {
    :witnessed => "{voices.taking_up(narrator)} {gist}."
    :told_by(teller) => "{voices.taking_up_hearsay(narrator, teller.first_name)} {gist}."
  }
}

pub fn paragraph(account: Account, position: Int) -> Paragraph {
  require 0 <= position < account.passages.size

  // Hearsay always names the person that it came from.
  claim if account.passages[position].source is :told_by(teller) {
    result.lead.contains(teller.first_name)
  }

  passage = account.passages[position]
  words = script.of(passage.scene)
  Paragraph {
    lead: lead(account, passage, position),
    body: if passage.slant == :own { words.own } else { words.told },
    aside: match passage.slant {
      :fond => words.fond
      :harsh => words.harsh
      :own | :plain => ""
    },
  }
}

fn lead(account: Account, passage: Passage, position: Int) -> Text {
  time = names.of_time(passage.happened)
  is_past = passage.happened < account.chapter
  match passage.source {
    :told_by(teller) => {
      heard = voices.hearing(account.narrator, teller.first_name)[position]
      if is_past { "{heard} It goes back to {time}." } else { heard }
    }
    :witnessed if is_past => voices.recalling(account.narrator, time)[position]
    :witnessed if passage.slant == :own => ""
    :witnessed => voices.seeing(account.narrator)[position]
  }
}
