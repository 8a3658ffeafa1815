// How each narrator talks, apart from the scenes that they report.
import ../rules/story { Chapter, Person }

// Up to its handover, an opening reports none of the village's scenes. It has only the weather, the
// state of the bridge, and the narrator's own day.
pub table opening(narrator: Person, chapter: Chapter) -> Str {
  :builder  | 1 => "We laid the first stone on the ninth of March, in a light wind. The river is ninety feet across. I had been told that the people were the difficult part."
  :builder  | 2 => "By June the piers stood clear of the water, plumb to a quarter inch. I had learned everybody’s name, and nobody had used mine."
  :builder  | 3 => "We closed the arch in September. An arch is two falls that have agreed to lean on one another. I have never got used to its working."
  :builder  | 4 => "Four inches of rain in five days, with the fair due on Saturday. I have measured everything that can be measured, and begun again."
  :builder  | 5 => "It fell at ten past four in the morning, under the first cart to cross. Wil was driving. It took eight months to build, and about as many seconds."
  :builder  | _ => "You have asked me to keep to the facts, sir. There is snow on what is left of my bridge, and I have sworn on your book. Here are the facts."
  :reeve    | 1 => "Let it be recorded that the first stone was laid in March, before the whole parish, and that my remarks were thought by many to be not too long."
  :reeve    | 2 => "I am able to report that by midsummer the piers were up, the hay was in, and the public temper was, on the whole, manageable."
  :reeve    | 3 => "The arch was closed in September, with the leaves turning. I confess that I walked down most evenings, purely in an official capacity, to look at it."
  :reeve    | 4 => "It has rained for five days. I have had the bunting put up regardless. It is a reeve’s duty to be seen expecting the best."
  :reeve    | 5 => "It is my duty to record that the bridge fell before dawn on fair day, and that Wil, the carter, was upon it. I have begun this sentence nine times."
  :reeve    | _ => "I have often administered this oath, sir, in this very hall. I had not appreciated how cold it is on this side of the table."
  :miller   | 1 => "March, it was, and mud to the axles, and the whole parish stood about in its good boots to watch a stone be put on the ground."
  :miller   | 2 => "Hot June, low water, and those piers stuck up out of the river like bad teeth. Everyone comes to a mill sooner or later, and they all talk."
  :miller   | 3 => "They joined the arch up at harvest, when I’d no time to look. All right, I looked. It was handsome. I never said it wouldn’t be handsome."
  :miller   | 4 => "Rain! Five days of it. The sacks are sweating, the cat’s moved upstairs, and the river’s making a noise I don’t care for."
  :miller   | 5 => "I felt it through the floor before I heard it. The bridge gone, and young Wil on it with his cart, wanting to be first to the fair. I knew him in his cradle."
  :miller   | _ => "I’ve walked here through the snow and I’ve kissed your book, so you’ll get the lot, and you can tell your clerk to keep up."
  :ferryman | 1 => "March. River high and brown. I rowed them all over to see the first stone laid, at a penny a head. Nobody saw the joke."
  :ferryman | 2 => "June. River low. It goes round those piers like a dog round a stranger. You notice things from a boat. Nobody looks at the man rowing."
  :ferryman | 3 => "September. They closed the arch. Now there is a stripe of cold on the water, and I row through it forty times a day."
  :ferryman | 4 => "Five days’ rain. The voles have left the bank. When the voles go, I pull my boat up."
  :ferryman | 5 => "It went in the dark, before the fair. Wil’s lamp was halfway over. Then the lamp was lower down. Then there was no lamp."
  :ferryman | _ => "Ice at the edges now. I am no talker, sir. But I have sworn, so I will say it once."
  :girl     | 1 => "They put the first stone down in March, and there was a speech. I had the geese with me, so I was at the back. You see more from the back."
  :girl     | 2 => "In June the bridge had legs but no top. My brother Wil carts the stone for it. People say anything in front of me, because they think I am only geese."
  :girl     | 3 => "The two halves met at blackberry time. Wil says he will be the very first to drive over, if he has to get up in the night to do it."
  :girl     | 4 => "It has rained so much that even the geese have had enough. Wil is polishing his harness for the fair. He has done it twice."
  :girl     | 5 => "Wil got up in the night, to be first. He said go back to sleep, I’ll bring you a ribbon. Then the bridge fell down. I am going to tell it fast."
  :girl     | _ => "Yes, sir, I know what an oath is. I can see over if I stand on the box. It is snowing on Wil, and I would like to get this done."
}

// A handover is one of these two, and then a gist. The second is for what was only heard of.
pub table taking_up(narrator: Person) -> Str {
  :builder  => "I carry one entry forward:"
  :reeve    => "I take it as read that"
  :miller   => "And yes,"
  :ferryman => "True enough,"
  :girl     => "I already knew the bit where"
}

pub table taking_up_hearsay(narrator: Person, teller: Str) -> Text {
  :builder  | _ => "I carry forward {teller}’s report that"
  :reeve    | _ => "I was duly informed by {teller} that"
  :miller   | _ => "And yes, I heard from {teller} that"
  :ferryman | _ => "Heard as much from {teller}:"
  :girl     | _ => "{teller} already told me the bit where"
}

// Each of the rest has one wording for each place in a chapter, so that none is heard twice there.
pub table seeing(narrator: Person) -> [Literal; 3] {
  :builder  => ["I observed this myself.", "I noted another thing.", "And this, at first hand."]
  :reeve    => ["I can attest to the following.", "A second matter came under my eye.", "I was also witness to this."]
  :miller   => ["Now, this I saw.", "And I’ll tell you what else I saw.", "And this, with my own two eyes."]
  :ferryman => ["Saw this.", "I was close by for this.", "One thing more. I was there."]
  :girl     => ["I saw a thing.", "Nobody noticed me watching.", "This part is true, because I looked."]
}

pub table hearing(narrator: Person, teller: Str) -> [Text; 3] {
  :builder  | _ => ["I have this from {teller}, unverified.", "{teller} is my source for the next.", "I repeat what {teller} told me."]
  :reeve    | _ => ["I am informed by {teller} as follows.", "{teller} has made me a report.", "I have it in confidence from {teller}."]
  :miller   | _ => ["I had this from {teller}, over the sacks.", "I don’t gossip, but {teller} does.", "And wait till you hear what {teller} told me."]
  :ferryman | _ => ["{teller} told me this, midstream.", "This is {teller}’s tale, not mine.", "Heard this from {teller}."]
  :girl     | _ => ["{teller} told me, and said not to tell.", "I only know this because of {teller}.", "{teller} says this, and is a grown-up."]
}

pub table recalling(narrator: Person, time: Str) -> [Text; 3] {
  :builder  | _ => ["I have an entry for {time}.", "I keep checking back to {time}.", "I must go back to {time}."]
  :reeve    | _ => ["I refer back to {time}.", "There is an item outstanding from {time}.", "I am obliged to return to {time}."]
  :miller   | _ => ["I’ve not forgotten {time}.", "Which puts me in mind of {time}.", "And then there’s {time}."]
  :ferryman | _ => ["Go back to {time}.", "I think about {time}.", "It comes back to {time}."]
  :girl     | _ => ["I remember {time}.", "This bit is from {time}.", "I can’t stop thinking about {time}."]
}
