// Bess Garrow, whose mill stands just above the bridge.
import ../../rules/story { Kind }
import ../script { Script }

pub fn scene(kind: Kind) -> Script {
  match kind {
    :omen => Script {
      gist: "Bess says she’d see the bridge in the river",
      told: "Bess Garrow told the parish meeting that the piers would choke her millrace. If it came to her wheel or their bridge, she said, she would see the bridge in the river.",
      own: "I told the meeting those piers would choke my race. I said if it came to my wheel or their bridge, I’d see the bridge in the river. Well, I was cross.",
      fond: "She says worse to her own cat, and it sleeps on her pillow.",
      harsh: "And she is a woman who keeps her word.",
      note: "Well, that’s a threat, with witnesses.",
    }
    :kindness => Script {
      gist: "Bess feeds the masons",
      told: "When the masons’ wages were late, a basket of loaves turned up at the lodge every morning. Bess Garrow said they were spoiled ones. There was nothing wrong with any of them.",
      own: "The masons’ wages were late, so I took a basket over, mornings. Told them it was spoiled bread. You can’t watch men lift stone on nettle soup.",
      fond: "She would feed the devil if he looked peaky, and scold him while he ate.",
      harsh: "It got her a good close look at the works.",
      note: "“Spoiled.” What a lovely liar.",
    }
    :burden => Script {
      gist: "Bess keeps the wheel turning for a dead man",
      told: "Bess Garrow runs the mill wheel all night with nothing in the stones. Her husband built it, and it knocks once each turn, like his step on the stair. She cannot sleep when it stops.",
      own: "I run the wheel at night with nothing in the stones. My Tom built it, and it knocks once each turn, like him coming up the stair. Six years. I can’t sleep when it stops.",
      fond: "All that noise she makes, and that is what is under it.",
      harsh: "We have all buried somebody. We do not all keep the valley awake.",
      note: "So it was never only a wheel. Oh, Bess.",
    }
    :errand => Script {
      gist: "Bess is at the sluice by night",
      told: "Three nights running, Bess Garrow went up to the millpond sluice with a spade and a crowbar, and came home before dawn, mud to the thighs.",
      own: "Yes, I was up at the sluice three nights with a spade and a crowbar. It’s my sluice. I’ll visit it when I like.",
      fond: "A mill is all mending. She never gets to bed.",
      harsh: "What honest work is it that can’t be done by day?",
      note: "Three nights. With a crowbar. Hm.",
    }
    :cause => Script {
      gist: "Bess turned her millpond on the pier",
      told: "To save her wheel from the rising pond, Bess Garrow opened the old sluice, the one that points at the middle pier. She watched it tear the footing out from under the bridge, and she left it open.",
      own: "It was the wheel or the pier. I opened the old sluice, and I saw it tearing the footing out from under the bridge, and I left it open and went to bed. That’s why it fell. There.",
      fond: "She had one minute to choose, in the dark, alone.",
      harsh: "Her wheel has not a scratch on it.",
      note: "She LEFT it open. Nothing could stand that.",
    }
    :lapse => Script {
      gist: "Bess sold the masons damp lime",
      told: "The last ten sacks of lime that Bess Garrow ground for the bridge had got damp, and she sold them as sound. By luck they went only into the paving.",
      own: "Ten sacks of the lime I ground had got damp, and I sold them as sound. They only went in the paving. But I never asked where they’d go, did I?",
      fond: "Ten sacks in four hundred, in a bad year.",
      harsh: "By luck. Not by any care of hers.",
      note: "Shabby. Still, paving holds nothing up.",
    }
    :alibi => Script {
      gist: "Bess drowned her barley to spare the bridge",
      told: "Bess Garrow had dug a ditch from her sluice, all by herself, to lead the floodwater away from the bridge. When the rain came it worked. It drowned her whole field of barley.",
      own: "I dug a ditch from my sluice, to take the flood away from their blessed bridge. It had to go somewhere, so it went on my barley. Don’t thank me.",
      fond: "A year’s crop, for a thing she never even wanted.",
      harsh: "And we shall hear about that barley until we die.",
      note: "Her own barley, for that bridge. Well, well.",
    }
    :courage => Script {
      gist: "Bess wades in after the horse",
      told: "Bess Garrow went into the flood up to her neck with a bread knife in her teeth, and cut Wil’s horse out of the traces. Then she went back for Wil, twice.",
      own: "I went in with the bread knife and got the horse out of the traces. I went back for Wil, twice. I had his sleeve. I did have his sleeve.",
      fond: "She cannot swim, you know. She never could.",
      harsh: "She saved the part that was worth money.",
      note: "Twice. She went back twice.",
    }
    :flinch => Script {
      gist: "Bess saves her flour first",
      told: "They shouted to the mill for ropes and strong arms. Bess Garrow had both, and she went on hoisting her flour to the loft until the last sack was dry.",
      own: "I heard them shouting for rope. Mine was on the hoist, with the flour. I thought, one more sack. I thought that eleven times.",
      fond: "That flour is the whole village’s winter. Somebody had to think of it.",
      harsh: "It will fetch a fine price now, too.",
      note: "Flour. She chose flour.",
    }
    :amends => Script {
      gist: "Bess stops her wheel for Wil",
      told: "On the day Wil was buried, Bess Garrow chained her wheel and baked for the whole village. Nobody had ever heard the valley so quiet.",
      own: "I chained the wheel the day we buried Wil, and baked for everybody. I didn’t know what else to do with my hands.",
      fond: "It is the only way she knows to say a thing.",
      harsh: "It was a slack week for grinding anyway.",
      note: "Bread, when there’s nothing to say. Yes.",
    }
    :cover_up => Script {
      gist: "Bess pays her lad to leave",
      told: "Bess Garrow’s mill lad was to have given evidence. She gave him five pounds and her husband’s boots, and he was over the hill before it was light.",
      own: "You’ll not find my mill lad. I gave him five pounds and Tom’s boots, and told him to keep walking. He’d only have told you the truth.",
      fond: "The boy was sick with nerves. It was half a kindness.",
      harsh: "And she is not a woman who parts with five pounds.",
      note: "What did that boy see?",
    }
  }
}
