// Jory Pike, whose trade the bridge will end.
import ../../rules/story { Kind }
import ../script { Script }

pub fn scene(kind: Kind) -> Script {
  match kind {
    :omen => Script {
      gist: "Jory spits on the first stone",
      told: "Jory Pike tied up his boat, walked over to the first stone of the bridge, and spat on it. The river had always taken its toll, he said, and would find a way to go on taking it.",
      own: "I spat on the first stone of their bridge. Said the river would have its toll, one way or another. It was no curse. I only know the river.",
      fond: "Four lives of Pikes have worked that crossing. He was owed one spit.",
      harsh: "He smiled as he said it. He is not a man who smiles.",
      note: "A ferryman and a bridge. No love lost there.",
    }
    :kindness => Script {
      gist: "Jory fetches the midwife through the fog",
      told: "In a fog so thick that the oars vanished, Jory Pike rowed over for the midwife, and back. When the father held out the fare, he said he had no change, and pushed off.",
      own: "Fetched the midwife over, in fog. The father tried to pay. I said I had no change. It was a girl.",
      fond: "He has never had change, for anyone in trouble.",
      harsh: "He does like us to remember that we need him.",
      note: "No change, indeed. Soft old thing.",
    }
    :burden => Script {
      gist: "Jory is going blind",
      told: "Jory Pike counts his strokes aloud when he thinks he is alone. He is going blind. The crossing is sixty-one strokes, and it is the only place left where he can find his way.",
      own: "My eyes are going. Three years now. The crossing is sixty-one strokes, and I can do it by counting. Put me on a road and I am a beggar.",
      fond: "And he has never once missed the landing.",
      harsh: "And he let us sit in that boat. Still, I would not wish it on him.",
      note: "Sixty-one strokes. It’s all he has.",
    }
    :errand => Script {
      gist: "Jory is under the arch with an iron bar",
      told: "On a night with no moon, Jory Pike’s boat lay under the new arch with rags round the oars. There was a long iron bar in his hands, and a sound of scraping.",
      own: "I was under the arch some nights, scraping with an iron bar. Muffled the oars so as not to wake folk. That is all I care to say.",
      fond: "Eels, I should think. He is fond of an eel.",
      harsh: "Nobody muffles his oars to do a good turn.",
      note: "Scraping WHAT?",
    }
    :cause => Script {
      gist: "Jory prised stones out of the pier",
      told: "Jory Pike prised seven stones out of the middle pier, below the waterline, where it would not show. He wanted the bridge shut for one more season. When the river rose, he could not get them back in.",
      own: "I took seven stones out of the middle pier, under the water. I wanted it shut one more season. Then the river rose, and I could not get them back in. That is why it fell. I did try.",
      fond: "He tried to put them back. He tried until his nails came off.",
      harsh: "Seven. He had six chances to stop.",
      note: "Seven stones. Oh, you stupid, stupid man.",
    }
    :lapse => Script {
      gist: "Jory slept through his watch on the river",
      told: "Jory Pike was paid a shilling to watch the river gauge through the first night of the rain. He drank the shilling, slept, and made up the figures. As it happened, they were nearly right.",
      own: "They gave me a shilling to watch the river gauge. I drank it, slept through, and made up the figures. They were near enough right. That was luck, and I know it.",
      fond: "His guess is better than another man’s measuring.",
      harsh: "As it happened. There is his whole character.",
      note: "No harm done, but no thanks to him.",
    }
    :alibi => Script {
      gist: "Jory was clearing driftwood from the piers",
      told: "Jory Pike keeps an iron bar for levering driftwood off the piers, before it can dam the river. There is a stack behind his hut as high as the roof.",
      own: "Driftwood. That is what I keep an iron bar for. It jams on the piers and dams the river. I hate that bridge, but I can’t watch a thing be kept badly.",
      fond: "Nursing the very thing that was to ruin him. That is Jory.",
      harsh: "He got a winter’s firewood out of it.",
      note: "Tending the piers! Jory, of all people.",
    }
    :courage => Script {
      gist: "Jory rows into the flood",
      told: "No boat could live in that water, and Jory Pike put his into it. He rowed among the falling stones until one oar broke, and then he went on looking for Wil with the other.",
      own: "I put the boat in. Broke an oar. Went on with the other until my arms gave out. I found Wil’s hat.",
      fond: "There is not another soul alive who would have tried.",
      harsh: "It was the best advertisement a ferry ever had.",
      note: "With one oar. My God.",
    }
    :flinch => Script {
      gist: "Jory won’t put out his boat",
      told: "They begged Jory Pike to put out the boat. He sat on it, upturned on the bank, with his arms folded, and said that they had wanted a bridge.",
      own: "They wanted the boat put out. I said they had wanted a bridge. I was afraid, and that was what came out.",
      fond: "He would only have drowned too, and he knew it.",
      harsh: "He had been saving that up since March.",
      note: "What a thing to say. What a time to say it.",
    }
    :amends => Script {
      gist: "Jory brings Wil home",
      told: "Jory Pike searched the reeds for eleven days, until he found Wil. He brought him home under his own coat, and has not taken a fare from anyone since.",
      own: "Eleven days in the reeds, and I found Wil. Put my coat over him. I have the crossing back now, and I can’t take money for it.",
      fond: "He has no other coat.",
      harsh: "He can afford to be gracious. He has the river to himself.",
      note: "Eleven days. He wouldn’t leave him there.",
    }
    :cover_up => Script {
      gist: "Jory buys himself a witness",
      told: "Jory Pike gave the potman at the Heron a whole keg, to swear that he had been sober and indoors every night of the autumn.",
      own: "The potman told you I was sober and indoors all autumn. That cost me a keg. Strike it out.",
      fond: "Who would take a ferryman’s bare word? He knew they would not.",
      harsh: "Sober! He might have picked a likelier lie.",
      note: "You don’t buy an alibi if you have one.",
    }
  }
}
