// What a new narrator picks up from the chapter before. It's no part of an Account, so it can't be
// struck or drawn, and never reaches the reader.
import ./editing
import ./narration
import ./pencil { Choice, printed }
import ./story { Account, Chapter, Scene, Source }
import ./village { Village }

// The source is the new narrator's own, and not that of the passage that they take up.
pub data Handover { scene: Scene, source: Source }

// Whether the narrator of this chapter may take the scene up.
spec fn will_do(scene: Scene, village: Village, choice: Choice, chapter: Chapter) -> Bool {
  scene.actor != choice.narrator
    and (every passage in printed(village, choice, chapter).passages { passage.scene != scene })
    and any event in village.events {
      event.scene == scene and narration.can_tell(event, village, choice.narrator, chapter)
    }
}

// The handover of the chapter that follows the earlier ones, with this narrator and mark.
pub fn handover_after(village: Village, earlier: [Choice], choice: Choice) -> Handover? {
  require earlier.size < story.chapter_count

  // Only a new voice has one. It's on the last passage that will do, of those that are printed.
  claim if earlier.last() is some(previous) and previous.narrator != choice.narrator {
    passages = printed(village, previous, earlier.size).passages
    match result {
      none => every passage in passages {
        not will_do(passage.scene, village, choice, earlier.size + 1)
      }
      some(handover) => any i in 0..passages.size {
        passages[i].scene == handover.scene
          and will_do(handover.scene, village, choice, earlier.size + 1)
          and every below in i + 1..passages.size {
            not will_do(passages[below].scene, village, choice, earlier.size + 1)
          }
      }
    }
  } else {
    result is none
  }

  // It gets nothing out of a narrator that they didn't know in that way, or would hide.
  claim if result is some(handover) {
    (earlier.size + 1 == story.inquest
        or not narration.would_hide(handover.scene, village, choice.narrator))
      and any event in village.events {
        event.scene == handover.scene
          and event.is_known(choice.narrator, earlier.size + 1, handover.source)
      }
  }

  // It's never news to the reader, so it can't spoil a surprise.
  claim if result is some(handover) { editing.reader_of(village, earlier).knows(handover.scene) }

  previous = try earlier.last()
  if previous.narrator == choice.narrator { return none }
  account = printed(village, choice, earlier.size + 1)
  passage = try printed(village, previous, earlier.size).passages
    .last_where(passage => take_up(passage.scene, village, account) is not none)
  take_up(passage.scene, village, account)
}

// A handover leaves no trace of what was struck: it's the same wherever its own chapter and the one
// before read alike.
pub proof fn no_trace_of_the_pencil(
  village: Village,
  earlier: [Choice],
  choice: Choice,
  other_earlier: [Choice],
  other: Choice,
) {
  require 0 < earlier.size < story.chapter_count and other_earlier.size == earlier.size

  spec before = earlier.size
  claim if printed(village, earlier[before - 1], before)
        == printed(village, other_earlier[before - 1], before)
      and printed(village, choice, before + 1) == printed(village, other, before + 1) {
    handover_after(village, earlier, choice) == handover_after(village, other_earlier, other)
  }
}

// Returns none if the scene won't do.
fn take_up(scene: Scene, village: Village, account: Account) -> Handover? {
  if scene.actor == account.narrator { return none }
  if account.passages.any(passage => passage.scene == scene) { return none }
  source = try narration.source_to_cite(village, account.narrator, account.chapter, scene)
  Handover { scene, source }
}
