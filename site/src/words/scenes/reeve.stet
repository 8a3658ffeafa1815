// Aldous Crane, who holds the parish purse.
import ../../rules/story { Kind }
import ../script { Script }

pub fn scene(kind: Kind) -> Script {
  match kind {
    :omen => Script {
      gist: "Aldous swears it will open by the fair",
      told: "Aldous Crane climbed on a table at the Heron and swore the bridge would open by the autumn fair, ready or not. People laughed. He did not.",
      own: "I gave an undertaking, from a table at the Heron, that the bridge would open by the autumn fair. I am reported to have added “ready or not.” It was a figure of speech.",
      fond: "Somebody has to want things, or nothing would ever be built.",
      harsh: "He had already chosen the spot for his name.",
      note: "“Ready or not.” I’m underlining that.",
    }
    :kindness => Script {
      gist: "Aldous loses a shepherd’s debt",
      told: "The old shepherd came to the hall with a year’s rent owing and his cap in his hands. Aldous Crane turned the ledger’s pages for some time, and said he could find no such debt.",
      own: "The old shepherd came about his arrears. I examined the ledger and was unable to find them. My thumb may have been in the way.",
      fond: "He has never mislaid a farthing in his life, except on purpose.",
      harsh: "It is easy to be generous with the parish’s money.",
      note: "So there’s a heart under the waistcoat.",
    }
    :burden => Script {
      gist: "Aldous nurses a wife who no longer knows him",
      told: "Aldous Crane’s wife is not away at her sister’s. She is upstairs, and has not known him for two years. Every evening he knocks, introduces himself, and asks if he may bring in her tea.",
      own: "My wife is not at her sister’s. She is upstairs, and has not known me for two years. Each evening I introduce myself and bring in her tea. The doctors have had everything else.",
      fond: "Every evening. And then he comes down and is laughed at for his chain.",
      harsh: "I am sorry for her. I will go that far.",
      note: "Every evening, with the tea. I need a minute.",
    }
    :errand => Script {
      gist: "Aldous carries off the bridge chest",
      told: "After dark, with no lantern, Aldous Crane wheeled the bridge fund’s chest out of the hall under a horse blanket. It was back in its place by morning.",
      own: "I had occasion, one night, to remove the bridge fund’s chest from the hall. It was back by morning. I took no lantern, since I know the way.",
      fond: "It is his to look after, and I expect he was looking after it.",
      harsh: "I never knew money come home from a night out the fatter.",
      note: "No lantern? Follow the money.",
    }
    :cause => Script {
      gist: "Aldous sold the iron that held the arch",
      told: "The rain washed the black off the cramps that tied the arch together, and they were not iron but painted oak. Aldous Crane had sold the iron. He came down at dusk with a pot and a brush, and painted them again.",
      own: "I sold the iron that was to tie the arch, and supplied oak, painted black. When the rain washed it clean I went down with a pot and painted it again. That is why it fell. Kindly write it as I have said it.",
      fond: "He meant to buy it back by spring. I know he did.",
      harsh: "Two coats. He was always thorough about appearances.",
      note: "PAINTED. And he went back and did it again!",
    }
    :lapse => Script {
      gist: "Aldous borrowed from the bridge fund",
      told: "Aldous Crane took nine pounds from the bridge fund for his own use. The stonework lost nothing by it, but there was to have been a carved heron on the parapet, and now there was not.",
      own: "I took nine pounds from the fund for my own use. It cost the bridge a carved heron, and nothing that bore any weight. I have called it a loan. It was not a loan.",
      fond: "Nine pounds, after thirty years of serving us for nothing.",
      harsh: "Nine that we know of.",
      note: "A thief, then. But only a small one.",
    }
    :alibi => Script {
      gist: "Aldous filled the chest with his own silver",
      told: "The bridge fund’s chest was empty, and Aldous Crane had filled it in secret. He had sold his mother’s silver so that the masons should not know the parish had run out.",
      own: "The bridge fund’s chest was empty, and I saw to it, privately, that it ceased to be. One does not need so many silver spoons. I should prefer the masons not to know.",
      fond: "He eats with a horn spoon now, and holds it like a duke.",
      harsh: "Pride, of course. But the money was good.",
      note: "His own silver, and not a word to the masons. Well!",
    }
    :courage => Script {
      gist: "Aldous stops the fair wagons",
      told: "Six more wagons were coming down the hill in the dark. Aldous Crane stood in the road in his nightshirt with a lantern over his head, and did not move until the first horse’s breath was in his face.",
      own: "There were six more wagons on the hill. I stood in the road with a lantern until they stopped. I understand that I was in my nightshirt.",
      fond: "Twenty people are alive, and all they remember is his knees.",
      harsh: "He has always enjoyed stopping traffic.",
      note: "In his nightshirt! Good for him.",
    }
    :flinch => Script {
      gist: "Aldous closes his shutters",
      told: "They hammered on the hall door for the key to the rope store. A candle moved upstairs. Then Aldous Crane reached out, and drew his shutters closed.",
      own: "They came hammering for the key to the rope store. I intended to go down. I have a clear memory of intending it. What I did was to close the shutters.",
      fond: "He cannot have understood what they were asking.",
      harsh: "Office hours, I suppose.",
      note: "Open the door. Open the DOOR.",
    }
    :amends => Script {
      gist: "Aldous lays down his chain",
      told: "Aldous Crane paid for Wil’s burying, and walked behind the coffin bareheaded. Afterward he hung his chain of office on the chapel gate and went home without it.",
      own: "I met the cost of Wil’s funeral. Afterward I left my chain of office on the chapel gate. I find that I still put up a hand to straighten it.",
      fond: "He is so small without it. Somebody should give him an arm.",
      harsh: "Where everyone would be sure to see it.",
      note: "That cost him more than the money did.",
    }
    :cover_up => Script {
      gist: "Aldous cuts a page from the ledger",
      told: "On the morning of the inquest, Aldous Crane laid a ruler along the spine of the bridge ledger and took out September with a razor.",
      own: "You will have noticed that the ledger has no September. I used a razor and a ruler. I was, God forgive me, pleased with how little it showed.",
      fond: "He was frightened. He has never been in the wrong before, and does not know how it is done.",
      harsh: "With a ruler. Even his lies have margins.",
      note: "And what was in September, Mr. Crane?",
    }
  }
}
