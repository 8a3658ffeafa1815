// How the publisher words each commission. None of this names the culprit.
import ../rules/commission { Commission, Term }
import ../rules/editing
import ../rules/pencil { Choice }
import ../rules/survey { Survey }

pub table title(commission: Commission) -> Str {
  :mercy     => "Forgive the Builder"
  :truth     => "Nothing but the Truth"
  :twist     => "The Last-Page Twist"
  :whitewash => "A Convenient Villain"
  :elegy     => "An Elegy for Everyone"
  :sensation => "The Page-Turner"
}

pub table pitch(commission: Commission) -> Str {
  :mercy     => "Let the reader blame Maren Holt, and love her anyway."
  :truth     => "Find what brought it down, and leave no one else under a cloud."
  :twist     => "Lead the reader astray for five chapters, then pull the rug."
  :whitewash => "Bury the cause, and pin it on someone innocent."
  :elegy     => "Tell the truth, and leave the reader unable to hate anyone."
  :sensation => "Use every voice, and spill every secret you can."
}

// Each of these follows "a reader who".
pub table wording(term: Term) -> Text {
  :blames(person)           => "blames {person.first_name}"
  :sides_with(person)       => "takes {person.first_name}’s side"
  :believes_the_cause       => "gets the true cause from a witness"
  :never_learns_the_cause   => "never hears the true cause"
  :misled_until_the_inquest => "guesses wrong after chapter 5"
  :learns_the_cause_last    => "first hears the cause in chapter 6"
  :blames_the_culprit       => "blames the culprit"
  :suspects_only_one        => "suspects just one person by 3 or more"
  :cares_for_everyone       => "has all five across the river, at +3 or more"
  :hears_every_voice        => "hears all five narrators"
  :is_surprised(times)      => "is surprised {times} times"
}

pub table difficulty(ways: Int) -> Str {
  0..=99    => "Hard"
  100..=799 => "Tricky"
  else      => "Gentle"
}

// Such as "2 marks", or none for an unmarked edition.
pub fn marks_in(edition: [Choice]) -> Text? {
  count = editing.mark_count(edition)
  if count == 0 { none } else { count.with_noun("mark", "marks") }
}

// The survey is of the editions that keep this one's marks.
pub fn hint(commission: Commission, edition: [Choice], survey: Survey) -> Text {
  if survey.ways_to_earn(commission) == 0 {
    latest = edition.find_last_where(choice => choice.mark is not none)
      else return "No unmarked edition of this village earns this commission."
    return "It can’t be done as it stands. Go back and rub out the mark in chapter {latest + 1}."
  }

  advice = survey.advice(commission, edition) else return "You’ve earned it. Don’t change a word."
  move = "chapter {advice.chapter} to {advice.narrator.first_name}"
  if advice.chapter > edition.size { return "It can still be done. Try giving {move}." }
  "It can’t be done as it stands. Go back and give {move}."
}
