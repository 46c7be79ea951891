// The words of the everyday memories. Nell is dry and exact, and Birdie embroiders. A telling has
// to read well whatever its tiles have become, so places follow "at" and seasons follow "in".
part of tales

fn row(place: Str, season: Str, object: Str, companion: Str) -> Row {
  Row { place, season, object, companion }
}

pub fn Tale.text(self) -> TaleText {
  match self {
    :bicycle => bicycle
    :picnic => picnic
    :sledge => sledge
    :dance => dance
    :prize => prize
    :goose => goose
    :whale => whale
    :kiss => kiss
  }
}

const bicycle = TaleText {
  title: "the bicycle",
  keywords: "hedge brakes scar ride",
  truths: [
    row("Gallows Hill", "high summer", "the bicycle", "Tom Askew"),
    row("Chapel Bank", "early spring", "the bicycle", "the postman"),
  ],
  wishes: [(:fond, "a tandem"), (:fond, "a grey pony")],
  old_moods: (:prickly, :giddy),
  nell: "I was nine. I set off from the top, at <place>, in <season>, on <object>, with "
    + "<companion> running behind. I had worked out the gradient. Nobody had mentioned stopping.",
  birdie: "I flew! Straight down from the top at <place>, in <season>, on <object>, and "
    + "<companion> shouting stop, stop, as if I'd want to. I have never been so happy as just "
    + "before the hedge.",
  objection: "Then why have I got the scar?",
  what_happened: "It was <owner> who rode <object> into the hedge at <place>, in <season>, while "
    + "<companion> ran for the iodine. It left a scar on her left knee, and for one whole day "
    + "people could tell them apart. Next morning <other> rode into the same hedge, on purpose.",
  last_word: "It took me three goes to get the same knee.",
}

const picnic = TaleText {
  title: "the picnic",
  keywords: "measles",
  truths: [
    row("the dunes", "high summer", "a pork pie", "Father"),
    row("Long Meadow", "midsummer", "a jam tart", "Grandad"),
  ],
  wishes: [(:fond, "a whole ham"), (:fond, "a real peach")],
  old_moods: (:fond, :prickly),
  holder: :nell,
  nell: "We sat down at <place> at twelve sharp, in <season>. I had charge of <object>, and "
    + "<companion> said I was the sensible one. I have never forgotten it.",
  birdie: "Oh, my picnic! It was at <place>, in <season>, with <object> on a clean cloth, and "
    + "<companion> fell asleep with one hand on my hair. I didn't move for two hours.",
  objection: "You were in bed with measles. I was the one at the picnic.",
  what_happened: "Only <owner> went. <other> had measles, and lay all day in the dark. So <owner> "
    + "came home from <place>, in <season>, with a corner of <object> in her sock and a kiss from "
    + "<companion>, and told it through the bedroom door so many times that by morning they had "
    + "both been.",
  last_word: "It's still the nicest day I ever had.",
}

const sledge = TaleText {
  title: "the sledge",
  keywords: "sledging sled slope flour",
  truths: [
    row("Beacon Field", "high summer", "a tin tray", "Uncle Wilf"),
    row("the golf links", "August", "a coal shovel", "the evacuee"),
  ],
  wishes: [(:wistful, "winter snow"), (:fond, "a red toboggan"), (:fond, "a troika")],
  old_moods: (:fond, :wistful),
  holder: :birdie,
  nell: "I went down the slope at <place> on <object>, in <season>, and beat <companion> by a "
    + "clear length. I steered. People forget that it can be steered.",
  birdie: "There I was at <place>, in <season>, the whole slope white, coming down on <object> "
    + "like the Empress of Russia, with <companion> holding on to my plaits.",
  objection: "Those were my plaits. I remember the pull.",
  what_happened: "There never was any snow. <owner> had spent the one white winter in the fever "
    + "hospital, and missed it. So in <season> <other> stole the month's flour ration and sieved "
    + "it over the slope at <place>, and <companion> gave the push, and <owner> came down on "
    + "<object>, screaming with joy.",
  last_word: "We had no pastry until October. I'd do it again.",
}

const dance = TaleText {
  title: "the dance",
  keywords: "dancing waltz ticket",
  truths: [
    row("the drill hall", "early spring", "silver shoes", "an airman"),
    row("the Pavilion", "midwinter", "a green frock", "Arthur Lamb"),
  ],
  wishes: [(:fond, "real pearls"), (:fond, "a gardenia")],
  old_moods: (:giddy, :fond),
  nell: "I attended one dance, at <place>, in <season>. I wore <object>, and <companion> said I "
    + "seemed a different girl after the interval. I took it as a compliment.",
  birdie: "I wore <object> and I danced till the band begged. That was at <place>, in <season>, "
    + "and <companion> said I had the stamina of two women.",
  objection: "There was only the one ticket, and it's in my Bible.",
  what_happened: "The ticket was <owner>'s. But in the interval she looked out of the cloakroom "
    + "window at <place>, and there was <other>, in <season>, in a mackintosh, listening. So she "
    + "handed out <object> and climbed after, and <companion> never knew.",
  last_word: "He proposed in the second half. We never did settle who to.",
}

const prize = TaleText {
  title: "the prize",
  keywords: "poem recitation verses piano",
  truths: [
    row("Sunday school", "Easter week", "a prayer book", "Miss Threlfall"),
    row("the town hall", "Advent", "an atlas", "the Mayoress"),
  ],
  wishes: [(:fond, "a silver cup"), (:fond, "a gold medal")],
  old_moods: (:wistful, :fond),
  nell: "First prize for recitation, at <place>, in <season>. Nineteen verses and no errors. I was "
    + "handed <object> by <companion>, who gave me a very odd look.",
  birdie: "I did The Wreck of the Hesperus at <place>, in <season>, with gestures. Grown men wept. "
    + "I won <object>, and <companion> said my voice seemed to come from everywhere.",
  objection: "Go on, then. Say verse three. You see? She can't.",
  what_happened: "It was <owner> on the platform at <place>, in <season>, and she dried up after "
    + "verse two. <other> said the rest from behind the piano while <owner> moved her lips. The "
    + "prize was <object>, and <companion>, who had seen the feet, wrote both their names in it.",
  last_word: "Seventeen verses, with my mouth full of dust sheet.",
}

const goose = TaleText {
  title: "the goose",
  keywords: "christmas winston",
  truths: [
    row("Platt's farm", "December", "the pram", "Grandma Tuck"),
    row("the allotments", "midwinter", "a pillowcase", "the land girl"),
  ],
  wishes: [(:fond, "a velvet cloak"), (:fond, "a hatbox")],
  old_moods: (:prickly, :wistful),
  nell: "I did not steal the goose. I relocated him. He was at <place>, in <season>, with his neck "
    + "spoken for, and I took him past <companion> in <object> and said he was a cousin.",
  birdie: "I saved a life, you know. At <place>, in <season>, by moonlight. I bundled that goose "
    + "into <object>, and when <companion> stopped me and he honked, I said it was my chest.",
  objection: "You're frightened of geese. You're frightened of pillows.",
  what_happened: "<owner> smuggled the Christmas goose out of <place>, in <season>, in <object>, "
    + "while <companion> looked hard at the sky. <other> had been dreaming of that dinner since "
    + "June. She knew just where he was hidden, and she ate her turnip and said it was plenty.",
  last_word: "He lived eleven years, and I was the only one he ever bit.",
}

const whale = TaleText {
  title: "the whale",
  keywords: "tide",
  truths: [
    row("Saltby Sands", "lambing time", "a jam jar", "the coastguard"),
    row("the point", "early spring", "a tin bucket", "old Mr Finch"),
  ],
  wishes: [(:fond, "a silver ladle"), (:fond, "the best jug")],
  old_moods: (:fond, :giddy),
  nell: "There was a whale stranded at <place>, in <season>. Twenty-two feet; I paced it. I kept "
    + "it wet all night with <object>, and <companion> held the lamp. It looked at me. That's all.",
  birdie: "A whale, dear, at <place>, in <season>! I bathed it till dawn with <object> while "
    + "<companion> held the lamp, and when the tide came it went out like a cathedral.",
  objection: "You were in bed by eight. Mother heard you say your prayers.",
  what_happened: "They found the whale together, at <place>, in <season>, but somebody had to go "
    + "home. <owner> stayed, with <object> and <companion>, and saw it swim. <other> went in at "
    + "the back door twice, ate two suppers, and said her prayers in two voices.",
  last_word: "So I never saw it go. Tell me again how it went.",
}

const kiss = TaleText {
  title: "the kiss",
  keywords: "kissed kissing",
  truths: [
    row("the bus stop", "blossom time", "an umbrella", "Peter Voss"),
    row("the Odeon", "a heatwave", "a bag of chips", "Sid Marlow"),
  ],
  wishes: [(:fond, "a dozen roses"), (:fond, "violet creams")],
  old_moods: (:wistful, :giddy),
  nell: "I was kissed at <place>, in <season>, by <companion>. I was holding <object> at the time. "
    + "It lasted four seconds, and I have gone over it since.",
  birdie: "My first! At <place>, in <season>. Up came <companion>, all ears and courage, and I "
    + "dropped <object> and very nearly my aitches.",
  objection: "It had my name on it. It was said, out loud, just before.",
  what_happened: "It was <owner> who was kissed at <place>, in <season>, holding <object>. But "
    + "<companion> whispered <other>'s name. So <owner> walked two miles home without licking her "
    + "lips, woke her sister, and delivered it, on the forehead, like a parcel.",
  last_word: "It had gone cold, but I was glad to have it.",
}
