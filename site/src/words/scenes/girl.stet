// Nell Tanner, who is eleven, and minds the geese. Wil, the carter, is her brother.
import ../../rules/story { Kind }
import ../script { Script }

pub fn scene(kind: Kind) -> Script {
  match kind {
    :omen => Script {
      gist: "Nell chalks a broken bridge",
      told: "Nell Tanner chalked the bridge on the chapel wall, very nicely, with every stone. Then she rubbed out the middle with her fist, and said that was how she liked it.",
      own: "I drew the bridge on the chapel wall and then I rubbed the middle out. I said I liked it better that way. I got sent home, but I did like it better.",
      fond: "She is eleven. It was chalk.",
      harsh: "People think a child cannot mean things.",
      note: "What an unsettling child.",
    }
    :kindness => Script {
      gist: "Nell carries a lame gosling everywhere",
      told: "One of the goslings hatched lame, and was to have its neck wrung. Nell Tanner bought it with her only penny, and carried it to the water every day in her apron.",
      own: "One gosling came out lame, so I bought him for my penny before they could wring him. I carry him to the water. He is called Bishop.",
      fond: "She had been saving that penny for two years.",
      harsh: "She is tender enough to anything with feathers.",
      note: "If anything happens to that gosling, I’m stopping.",
    }
    :burden => Script {
      gist: "Nell is to be sent away over the bridge",
      told: "It was settled that Nell Tanner would go into service in the city, by the first coach over the bridge. She had found the letter. She had been teaching the geese to come to someone else’s call.",
      own: "I was to go for a servant in the city, on the first coach over the bridge. I found the letter. I never said. I was teaching the geese to come for somebody else.",
      fond: "Eleven years old, and putting her affairs in order.",
      harsh: "Plenty go into service. I grant she is small for it.",
      note: "She was getting the geese ready. Oh, no.",
    }
    :errand => Script {
      gist: "Nell comes from the log boom with a knife",
      told: "Nell Tanner came back at dusk from the log boom upriver, where children are forbidden. She was wet to the neck, and had Wil’s knife hidden up her sleeve.",
      own: "I went up to the log boom, where I am not allowed. I borrowed Wil’s knife. I only got a bit wet, and it is nobody’s business.",
      fond: "All children go where they are told not to.",
      harsh: "Up her sleeve, like a little cutpurse.",
      note: "What does a goose girl want with a knife?",
    }
    :cause => Script {
      gist: "Nell cut the rope that held the logs",
      told: "A goose was tangled in the log boom, and Nell Tanner sawed through the great rope to free it. That left two hundred oak trunks hanging upstream of the bridge by one strand, in a rising river. She went home to her supper.",
      own: "A goose was caught in the boom, so I cut the big rope. There was one strand left, holding two hundred trunks. I was going to tell, after supper. Then I was going to tell in the morning. That is why it fell.",
      fond: "She saw a creature drowning, and she had a knife. That is all she saw.",
      harsh: "And had a second helping, I dare say.",
      note: "Two hundred trunks, on one strand. Oh, Nell.",
    }
    :lapse => Script {
      gist: "Nell moved the masons’ pegs",
      told: "Nell Tanner pulled up the masons’ marking pegs to make a goose pen, and stuck them back by guess. That is why the road meets the bridge a little crooked. It did no other harm.",
      own: "I took the masons’ pegs for a goose pen, and put them back where I thought. It made the road crooked. They say that is all it did. I asked four times.",
      fond: "It was a very good goose pen.",
      harsh: "And let a grown man be docked a week’s pay for it.",
      note: "Naughty, but a bent road breaks no bridges.",
    }
    :alibi => Script {
      gist: "Nell was mending the log boom",
      told: "Nell Tanner had noticed the great rope fraying at the log boom. When no one would listen, she took a knife to the willow and bound the rope up herself. Her binding held.",
      own: "The big rope at the log boom was fraying and nobody listens, so I cut some willow with a knife and bound it up myself, like a basket. It held, too.",
      fond: "The only one of us with her eyes open.",
      harsh: "She will be unbearable about it.",
      note: "Bound with willow, and it held! Somebody listen to this child.",
    }
    :courage => Script {
      gist: "Nell rings the chapel bell",
      told: "Nell Tanner is too light to ring the chapel bell, so she climbed the rope and jumped, again and again, until both banks were awake. Her hands were skinned raw.",
      own: "I am too light for the chapel bell, so I climbed up the rope and jumped. I kept on till my hands bled. I thought if Wil could hear it he would know which way the bank was.",
      fond: "They had to open her fingers one at a time.",
      harsh: "She has always wanted a go at that bell.",
      note: "Her poor hands.",
    }
    :flinch => Script {
      gist: "Nell hides, and fetches nobody",
      told: "Nell Tanner was nearest, and might have run for help. She crawled into the goose house and pulled the door shut. She was saying “I didn’t, I didn’t,” though nobody had asked.",
      own: "I was nearest. I should have run for somebody. I got in with the geese and shut the door, and kept saying “I didn’t.” It was a long time before I came out.",
      fond: "It was her brother. What do we expect of a child?",
      harsh: "Didn’t what, I should like to know.",
      note: "Didn’t WHAT, Nell?",
    }
    :amends => Script {
      gist: "Nell floats a candle every night",
      told: "Every evening Nell Tanner sets a candle end on a bit of bark and sends it down the river, because Wil never liked to drive without a lamp.",
      own: "I send a candle down the river every night, on a bit of bark. Wil does not like driving without a lamp. Didn’t.",
      fond: "Half the village saves its candle ends for her now.",
      harsh: "They are the chapel’s candles.",
      note: "That’s done it. I’ve smudged the page.",
    }
    :cover_up => Script {
      gist: "Nell rehearses a lie",
      told: "Behind the goose house, Nell Tanner was practicing her evidence. “I never touched anything, sir.” She tried it several ways, and settled on the one with tears.",
      own: "When I said I never touched anything, sir, I had practiced it on the geese. The crying as well. This crying is different.",
      fond: "She thinks they hang children. Nobody has told her otherwise.",
      harsh: "She will go far.",
      note: "She rehearsed the weeping. That’s chilling.",
    }
  }
}
