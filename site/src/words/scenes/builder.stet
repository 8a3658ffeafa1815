// Maren Holt, who came from away to build the bridge.
import ../../rules/story { Kind }
import ../script { Script }

pub fn scene(kind: Kind) -> Script {
  match kind {
    :omen => Script {
      gist: "Maren laughs at the old flood mark",
      told: "The old men showed Maren Holt the flood mark cut in the chapel wall, and she laughed at it. She said she built from arithmetic, not from grandfathers.",
      own: "The old men showed me the flood mark cut in the chapel wall, and I laughed. I said I built from arithmetic, not from grandfathers. It had sounded better in my head.",
      fond: "You would be short too, with forty people a day telling you your trade.",
      harsh: "Not a year among us, and she knew the river better than our dead.",
      note: "Never laugh at a flood mark. Has she not read any books?",
    }
    :kindness => Script {
      gist: "Maren does an old mason’s work for him",
      told: "When old Hob’s hands grew too stiff for the chisel, Maren Holt stayed on after dark, dressed his stones herself, and cut his mark on them so that he would be paid.",
      own: "Old Hob’s hands had grown too stiff for the chisel. I dressed his stones after dark and cut his mark on them, so that he would be paid. It took very little time.",
      fond: "She thinks nobody knows. That is how she likes it.",
      harsh: "So she can put a false mark on a stone when it suits her.",
      note: "His mark, not hers. Oh, I like her.",
    }
    :burden => Script {
      gist: "Maren has a daughter she can’t fetch home",
      told: "Maren Holt keeps a child’s shoe among her instruments. She has a daughter boarded with strangers, and they will not give the girl back until the whole debt is paid.",
      own: "There is a child’s shoe among my instruments. My daughter is boarded with strangers, who will not give her back until I pay. She will have outgrown it twice by now.",
      fond: "And people call her cold. I could shake them.",
      harsh: "I say it because I am sworn to. Other people have children.",
      note: "The shoe. I wasn’t ready for the shoe.",
    }
    :errand => Script {
      gist: "Maren burns her own drawings",
      told: "Long after midnight, Maren Holt came out of the masons’ lodge with a roll of her own drawings and fed them to the brazier, sheet by sheet. Then she stirred the ash.",
      own: "One night I burned a roll of my drawings in the brazier outside the lodge, and stirred the ash. They were mine, and I do not see that I need give a reason.",
      fond: "Anybody may tidy a desk.",
      harsh: "Honest paper does not need stirring.",
      note: "What was on those drawings?",
    }
    :cause => Script {
      gist: "Maren passed a pier that stood on clay",
      told: "Maren Holt drove her sounding rod down beside the middle pier, and it sank to the handle. Clay, where she had promised rock. She stood a long while in the rain. Then she opened her book and wrote: rock.",
      own: "I drove the rod down beside the middle pier, and it sank to the handle. Clay. To say so was to lose the year and the fee. I opened my book and wrote: rock. That one word is why it fell.",
      fond: "She was so tired. I believe she thought that wanting would hold it up.",
      harsh: "Four letters, in that neat hand of hers.",
      note: "She KNEW. No bridge could stand on that.",
    }
    :lapse => Script {
      gist: "Maren struck the props early",
      told: "Maren Holt had the timber props knocked from under the arch a fortnight early, to save the hire. The stones groaned, settled by the width of a finger, and held.",
      own: "I struck the props a fortnight early, to save the hire. The arch settled by a finger and held. It is not why it fell, but I did not know that when I gave the order.",
      fond: "It held, mind. She judged it to a hair.",
      harsh: "She diced with it, and happened to win.",
      note: "Reckless. Not fatal, I think. But reckless.",
    }
    :alibi => Script {
      gist: "Maren scrapped a cheap design and paid for a better",
      told: "The parish had voted for a cheap design, and Maren Holt had no use for the drawings of it. She had quietly built the piers a yard deeper, and paid for the stone out of her own fee.",
      own: "The parish had voted for a cheap design, and I had no use for the drawings of it. I built the piers a yard deeper than I was asked to, and paid for the stone out of my fee.",
      fond: "I never needed telling. But I am glad to be able to say it.",
      harsh: "So she was thorough. It does not make her pleasant.",
      note: "So she built it better than she had to.",
    }
    :courage => Script {
      gist: "Maren crawls out along the broken arch",
      told: "Maren Holt tied a rope round her waist and crawled out along what was left of the arch, with the stones dropping away beside her, calling Wil’s name down into the water.",
      own: "I tied on a rope and crawled out along what was left, calling for Wil. I knew which stones would bear me. I was wrong about two of them.",
      fond: "It took three men to haul her back, and she fought all three.",
      harsh: "Or else she wanted to be first to see the break.",
      note: "Come back in, you brave idiot.",
    }
    :flinch => Script {
      gist: "Maren runs to save her instruments",
      told: "While everyone else ran toward the river, Maren Holt ran the other way. She was found at the lodge, packing her instruments into their case, each in its proper place.",
      own: "Everyone ran toward the river. I found that I was at the lodge, packing my instruments into their case, each in its proper place. I cannot account for it.",
      fond: "Grief takes people oddly. Her hands needed something to do.",
      harsh: "Packed and ready, before the dust was down.",
      note: "Packing? A man is in the water!",
    }
    :amends => Script {
      gist: "Maren cuts Wil’s headstone",
      told: "Maren Holt dragged the keystone out of the shallows by herself, and has cut Wil’s name in it. It took her nine days. She would not be paid.",
      own: "I got the keystone out of the shallows and cut Wil’s name in it. It took nine days. It is the only thing I have made here that will stand.",
      fond: "There is no finer lettering in the county.",
      harsh: "She was always going to leave us a monument.",
      note: "The keystone. That’s the right stone.",
    }
    :cover_up => Script {
      gist: "Maren sinks her survey book",
      told: "The night before the coroner came, Maren Holt tied her survey book to a mason’s hammer and dropped it off the ferry stage, where the water is deepest.",
      own: "You asked for my survey book, and I said the flood had it. I tied it to a hammer and dropped it off the ferry stage, the night before you came.",
      fond: "They would have hanged her on a blot. What would you have done?",
      harsh: "She even tied a tidy knot.",
      note: "Innocent people don’t drown their notebooks.",
    }
  }
}
