// What the sisters make of a word that they don't know. It depends on the word alone, and this
// module never sees the table, so a mishearing can't alter anything.
import ./script { Script, capitalized }
import ./sisters { Sister }

// What she thinks you said, who thinks so, and what she has to say about it.
const homely_things: List<(Text, Sister, Text)> = [
  ("antimacassar", :nell, "It's clean on today. How observant you are."),
  ("apricots", :birdie, "Only tinned, my lamb, but you shall have the juice."),
  ("barley sugar", :birdie, "In my handbag. Mind the fluff."),
  ("bloomers", :birdie, "On the line, you wicked thing."),
  ("budgie", :nell, "Dead since 1994, but it's good of you to ask."),
  ("cardigan", :nell, "Take mine. You never come properly dressed."),
  ("chilblains", :nell, "Much better, thank you. Nobody else remembers."),
  ("compost", :nell, "Coming along nicely. I'll put you some in a bag."),
  ("crumpets", :birdie, "Oh, you do have lovely ideas."),
  ("dahlias", :nell, "Earwigs got them. You're kind to take an interest."),
  ("dumplings", :birdie, "Well, so are you, dear."),
  ("eiderdown", :birdie, "Are you cold, pet? Come nearer the stove."),
  ("elastic", :nell, "It's holding, thank you for your concern."),
  ("flannel", :nell, "By the sink. You look perfectly clean to me."),
  ("foxtrot", :birdie, "With my hip? Ask me again at Christmas."),
  ("galoshes", :nell, "Very wise. I always said you had sense."),
  ("gooseberries", :birdie, "Not till July, my duck, but I'll save you the hairy ones."),
  ("haddock", :nell, "On Friday. There'll be enough for three."),
  ("hot water bottle", :birdie, "You can have mine. It's the one shaped like a bear."),
  ("ironing", :nell, "Certainly not, you're a guest."),
  ("jumble sale", :birdie, "We'll all go. I'll buy you a hat."),
  ("kippers", :birdie, "For us? You spoil us, you really do."),
  ("knitting", :nell, "It's for you, as it happens. Try to look surprised."),
  ("lavender", :birdie, "Behind both ears. Fancy you noticing."),
  ("lumbago", :nell, "At your age? Have the good cushion."),
  ("marmalade", :nell, "I've put a jar by for you. Don't tell her."),
  ("mittens", :birdie, "I'll do you a pair, on a string."),
  ("nutmeg", :birdie, "That's just what I said it needed. We're so alike."),
  ("onions", :nell, "Pickled. I'll send you home with some."),
  ("opera", :birdie, "I was very nearly in it. How did you know?"),
  ("parsnips", :nell, "They're better after a frost. So are most people."),
  ("pilchards", :birdie, "Nobody has called me that in years."),
  ("plimsolls", :nell, "They suit you. I thought so when you came in."),
  ("quince", :nell, "It's sulking this year. You might have a word with it."),
  ("rhubarb", :birdie, "Armfuls, my love. Bring a pram."),
  ("semolina", :birdie, "What a pretty name. Do bring her round."),
  ("slippers", :nell, "Under your chair. We've been warming them."),
  ("spaniel", :birdie, "You have got the eyes, now you mention it."),
  ("thimble", :nell, "So that's where it went. You are a treasure."),
  ("trifle", :birdie, "Only a small one, and you must have the cherry."),
  ("umbrella stand", :nell, "We're leaving it to you. It's all been witnessed."),
  ("vest", :nell, "I'm glad to hear it. Keep it on till May."),
  ("wireless", :birdie, "No, leave it off. We'd rather listen to you."),
  ("wallflowers", :birdie, "Never, dear. Not you."),
  ("xylophone", :birdie, "Do you? You must bring it next time."),
  ("yorkshire pudding", :nell, "Sunday, one o'clock. I'll lay you a place."),
  ("zinnias", :nell, "Gaudy things. But if you like them, we'll grow some."),
]

table rejoinders(sister: Sister) -> [Str; 4] {
  :nell   => [
    "That isn't what was said, Birdie. I don't know what was, but it was nicely put.",
    "She's left her ears in the other room. Say it again, dear, we like your voice.",
    "Take no notice of her. You speak beautifully.",
    "I heard something else, but I prefer hers.",
  ]
  :birdie => [
    "Deaf as a bun, poor love. But we do like having you.",
    "Is that what it was? I was just enjoying your face.",
    "I thought it was something ruder. Never mind, my lamb.",
    "Isn't it lovely, Nell, how the young ones talk?",
  ]
}

pub fn mishear(word: Str) -> Script {
  (thing, sister, remark) =
    homely_things.max_by(homely => likeness(word, homely.0)) else panic("there are homely things")
  var scene = Script {}
  scene.say(sister, "{capitalized(thing)}? {remark}")
  scene.say(sister.twin(), rejoinders(sister.twin())[word.size % 4])
  scene
}

// Scores how alike two words sound across a kitchen.
fn likeness(word: Str, thing: Str) -> Int {
  var score = 0
  if word.get(0) == thing.get(0) { score += 5 }
  if word.last_bytes(2) == thing.last_bytes(2) { score += 2 }
  for at in 2..=thing.size {
    if word.bytes.contains(thing.bytes[at - 2..at]) { score += 3 }
  }

  2 * score - (word.size - thing.size).abs()
}
