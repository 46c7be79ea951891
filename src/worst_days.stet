// The card under the sugar bowl: one sister's worst day, which the other has called hers since
// 1957.
import random
import ./cards { Card, Row }
import ./sisters { Mood, Sister, Slot }

pub table WorstDay | carrier: Sister {
  ice              | :nell
  home             | :birdie
}

pub data WorstDayText {
  truth: Row,
  // the year in which the carrier changed a tile, how, and to what
  disguises: List<(Int, Mood, Text)>,
  confessions: Map<Slot, Text>,  // what she says as she puts each of those tiles back
  clues: [Text; 2],              // what you notice as the first two tales are settled
  carried: Text,                 // the carrier's telling
  overheard: Text,               // her twin's
  what_happened: Text,
  why: List<(Sister, Text)>,
  afterward: Text,  // how the sister whose day it was tells it from then on
  // what they do about it as they close the shoebox, and what they say
  ending: (Text, List<(Sister, Text)>),
}

pub fn choose(seed: Int) -> WorstDay {
  var rng = random.stream(seed, 100)
  WorstDay.all[rng.below(WorstDay.all.size)]
}

// The sister whose day it was has every tile right, and doesn't know why.
pub fn WorstDay.deal(self) -> Card {
  var card = Card.new(@text().truth, @carrier)
  for (year, mood, to) in @text().disguises {
    _ = card.retell(@carrier, mood, mood, :year(year), [to])
  }

  card
}

pub fn WorstDay.text(self) -> WorstDayText {
  match self {
    :ice => ice
    :home => home
  }
}

const ice = WorstDayText {
  truth: Row {
    place: "the mill pond",
    season: "February",
    object: "a red scarf",
    companion: "little Davy",
  },
  disguises: [
    (1957, :fond, "a grey scarf"),
    (1958, :prickly, "nobody"),
    (1963, :wistful, "autumn"),
  ],
  confessions: Map.of_pairs([
    (Slot.object, "Mine was the grey. I have never looked well in red. It was red."),
    (
      Slot.companion,
      "Davy. Our brother. He was six, and he had a loose tooth. There, I've said him.",
    ),
    (Slot.season, "February. I moved it to autumn because there's no ice in autumn."),
  ]),
  clues: [
    "There are three children in the photograph on the dresser. Nell sees you count them, and "
      + "moves the sugar bowl an inch, so that it quite covers the card beneath.",
    "Birdie says how odd it is that she can't abide ice in a drink, when nothing ever happened to "
      + "her. Nell says that the tea is stewed, and stays a long time at the sink.",
  ],
  carried: "It was at <place>, in <season>. I was twenty. I had on <object>, and I was minding "
    + "<companion>. I looked away for one minute. It was my fault, and that is the whole card.",
  overheard: "That's Nell's. I only know it from hearing: <place>, in <season>, and <object>, and "
    + "<companion>. It's funny, though. I can feel the wet wool.",
  what_happened: "It was Birdie who took Davy to the mill pond that February, and Birdie who turned "
    + "her back to read a love letter. The ice made almost no noise. Nell found her in the lane at "
    + "dusk, soaked to the shoulders and unable to speak. She unwound the red scarf from her "
    + "sister's neck, and put it round her own, and went in to tell their mother.",
  why: [
    (:birdie, "It was me. Nell, it was me. I had the letter in my hand."),
    (
      :nell,
      "You had a fever for nine days. When you woke you asked me what I'd done, and you looked "
        + "so well. So I told you.",
    ),
    (:birdie, "Mother never touched you again. Seventy years, you wicked old woman. Why?"),
    (
      :nell,
      "Because you'd been back in after him four times, and I could see you meant to go a "
        + "fifth. I'd lost one that day. I wasn't going to lose two.",
    ),
    (
      :nell,
      "I only meant to hold it till you were stronger. And then you were happy, and there "
        + "was never a day I could bear to spoil.",
    ),
    (:birdie, "Give it here."),
    (:nell, "It's heavy."),
    (:birdie, "Then keep hold of your end."),
  ],
  afterward: "It was at <place>, in <season>, and I wore <object>, and I lost <companion>. It "
    + "happened to me. He could whistle through that tooth, you know. I've got that back as well.",
  ending: (
    "Nell goes upstairs, one step at a time, and comes down with the red scarf. Birdie takes the "
      + "other end. They fold it between them like a sheet, and tuck it over everything.",
    [
      (:birdie, "It's dry, Nell. I always thought of it as wet."),
      (:nell, "I have aired it every February."),
      (:birdie, "Davy would have had that bell off us in a minute."),
      (:nell, "We'll walk up to the pond on Sunday, and tell him he can't have it."),
    ],
  ),
}

const home = WorstDayText {
  truth: Row {
    place: "the nuns' Home",
    season: "early spring",
    object: "a yellow bootee",
    companion: "baby Rose",
  },
  disguises: [
    (1957, :prickly, "Matron"),
    (1960, :giddy, "the seaside"),
    (1971, :fond, "a primrose"),
  ],
  confessions: Map.of_pairs([
    (
      Slot.companion,
      "Rose. Six weeks old. I put Matron there because I could be angry with Matron.",
    ),
    (
      Slot.place,
      "It was St Agnes's, for girls in trouble. You could see the sea if you stood on the bath.",
    ),
    (Slot.object, "A bootee. Turned at the heel, ever so neat. And I never could knit, could I?"),
  ]),
  clues: [
    "Birdie sweeps up the cards, chattering, and her hand goes round the sugar bowl without "
      + "touching it. On the calendar, one day in March has a ring round it. The pencil is Nell's.",
    "Nell mentions that she did forty years at the post office without weighing a parcel "
      + "of seven pounds two ounces. She always called someone else. For once Birdie says nothing.",
  ],
  carried: "Oh, that. I was twenty, and no better than I should be. It was at <place>, in <season>. "
    + "I said goodbye to <companion>, and came home on the bus with <object>. More tea, anyone?",
  overheard: "That is Birdie's trouble, and I have never reproached her. It was <place>, in "
    + "<season>; <object>; <companion>. I don't know why my arms ache when she tells it.",
  what_happened: "It was Nell who had the baby, and Nell who was sent to fetch a shawl and came "
    + "back to an empty cot. She rode home with one yellow bootee in her glove. She didn't cry. She "
    + "didn't eat, either, or speak, and by June the doctor was talking of the asylum. Then one "
    + "night Birdie climbed into her bed and said: Nell, something terrible has happened to me.",
  why: [
    (:nell, "Seven pounds two ounces. She was mine. She had my frown."),
    (:birdie, "She did, poor scrap."),
    (:nell, "You told the whole town that she was yours. You lost Arthur over it. Why?"),
    (
      :birdie,
      "Because you never could cry for yourself, my darling. But you could always cry for "
        + "me. So I said it was mine, and you held me and howled till it got light, and then you ate "
        + "an egg.",
    ),
    (:birdie, "And you went on eating them, as long as it was mine. What's seventy years?"),
    (:nell, "I should like it back now, I think."),
    (:birdie, "I've kept it nice. The bootee's in my stocking drawer."),
    (:nell, "Don't let go all at once."),
  ],
  afterward: "It was at <place>, in <season>. I knitted <object> for <companion>, who was my "
    + "daughter. It happened to me. She'll be seventy in March. I have been thinking about a letter.",
  ending: (
    "Birdie fetches the yellow bootee from her stocking drawer. Nell holds it over the box for a "
      + "long time. Then she puts it in an envelope instead. It's already addressed.",
    [
      (:nell, "This one isn't finished with. Rose may have the other."),
      (:birdie, "You've written, then. What did you put?"),
      (:nell, "That it happened to me, and that she was the best of it. I weighed it myself."),
      (:nell, "You pass the pillar box, dear. I wouldn't trust it to anyone else."),
    ],
  ),
}
