// The words that go with each memento. The seed picks whose tale it was, so they have to suit
// either sister.
part of tales

// Each pair is what the tale's owner says, and her twin's answer.
pub data MementoText {
  clue: Text,  // her twin's, which lets you guess the mood without naming it
  hiding_place: Text,
  find: (Text, Text),
  telling: (Text, Text),
}

pub fn Tale.memento_text(self) -> MementoText {
  match self {
    :bicycle => MementoText {
      clue: "She laughed all the way into that hedge, and she'd have to feel like that " + "again.",
      hiding_place: "the coal scuttle",
      find: (
        "I rang it all the way down. I thought it might help with the stopping.",
        "In the shoebox, please. Not by my good ear.",
      ),
      telling: ("It still has a bit of the hedge in it.", "Some of that hedge is mine."),
    }
    :picnic => MementoText {
      clue: "She has never loved me so much as she did through that door.",
      hiding_place: "the bureau",
      find: (
        "I never washed it. It was evidence.",
        "You said you'd eaten yours on the way. You never had any, did you?",
      ),
      telling: (
        "Three miles home with one bare foot, and I held it level all the way.",
        "It tasted of wool. I've found everything a little plain since.",
      ),
    }
    :sledge => MementoText {
      clue: "She whooped the whole way down, and couldn't stand up at the bottom for "
        + "giggling.",
      hiding_place: "the cupboard under the stairs",
      find: (
        "I wore it home as a crown. I was white to the eyebrows.",
        "Mother looked for that until the Coronation.",
      ),
      telling: (
        "If you tap it, it still snows a little.",
        "Don't waste it. That's the last of the ration.",
      ),
    }
    :dance => MementoText {
      clue: "She stood outside for the last waltz, sighing over what might have been.",
      hiding_place: "the piano stool",
      find: (
        "It caught on the window as I climbed out. It's all of me that stayed to the end.",
        "You told me that your feet hurt. You said you were glad to go.",
      ),
      telling: (
        "It was blue, once. It has only had half an evening's wear.",
        "Put it on, then. I owe you the other half.",
      ),
    }
    :prize => MementoText {
      clue: "She was so cross at being helped that she bit everyone's head off till " + "bedtime.",
      hiding_place: "the rag bag",
      find: (
        "I threw it in the nettles. Then I had to go in after it, and that was your fault too.",
        "You've ironed it. You horrid old thing, you've ironed it.",
      ),
      telling: (
        "It says First. It doesn't say first what, or which of us.",
        "Two nineteenths of it are hers. I've marked the place.",
      ),
    }
    :goose => MementoText {
      clue: "She'd gone quite soft on that bird. She tucked him in and called him her "
        + "darling.",
      hiding_place: "the family Bible",
      find: (
        "He left it on my pillow. I have always taken it for a thank-you letter.",
        "He left something on mine, too. I didn't keep it.",
      ),
      telling: (
        "That's from Winston's left wing. He used to put it round me.",
        "I still can't look at it without thinking of gravy.",
      ),
    }
    :whale => MementoText {
      clue: "She gazed out to sea for weeks afterward, missing it, and longing for it to "
        + "come back.",
      hiding_place: "the bathroom windowsill",
      find: (
        "It came off in my hand as the tide took it. I've often wondered if it felt the draught.",
        "So I've been dusting a piece of that whale for all these years.",
      ),
      telling: (
        "It has been to Greenland, you know. That's further than either of us.",
        "Hold it to my ear. I might just catch the part that I missed.",
      ),
    }
    :kiss => MementoText {
      clue: "The wrong name! She stamped home in such a huff that you could have grated "
        + "cheese on her.",
      hiding_place: "the tea caddy",
      find: (
        "I had it out and ready, in case he called me that again.",
        "So that's why he crossed the road from me for sixty years.",
      ),
      telling: (
        "I bent it double on the way home, and I have never seen fit to straighten it.",
        "And she still brought me the kiss. That's breeding.",
      ),
    }
  }
}
