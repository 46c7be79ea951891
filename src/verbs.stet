// The words that the sisters know.
part of requests

// A line is tried as each of these in turn, and the first that fits is what it speaks of. The last
// two never fit that way: a line that speaks of a move becomes one of them if it only asks about
// the move.
pub type Verb =
  | help
  | hint
  | greet  // before a farewell, which "good to see you" would pass for
  | come_back
  | leave
  | recall
  | ask_for_story  // one of theirs
  | offer          // to tell a memory of yours
  | reminisce      // you start straight in on one
  | pry            // about the worst day, too soon
  | who_changed
  | open_shoebox
  | look
  | introduce
  | compare
  | coax
  | why
  | doubt
  | undo  // your last trade
  | show  // them a memento
  | ask_about_memento
  | ask
  | pour
  | feed
  | praise
  | sing
  | swap
  | give
  | wait
  | never_mind
  | decline
  | agree
  | name_only       // just "the bicycle"
  | check_on_yours  // words from your memory, before it has come back
  | ask_how         // a move works
  | ask_whether     // one was made

fn Verb.is_trade(self) -> Bool { self is :swap | :give }
fn Verb.is_treat(self) -> Bool { self is :pour | :feed | :praise | :sing }

// After one of these, it's too late to take back an earlier trade.
pub fn Verb.ends_chance_to_undo(self) -> Bool {
  @is_trade() or @is_treat() or self is :doubt | :coax | :why | :show
}

type Takes = nothing | anything | card | tile

data Grammar {
  phrases: List<Text>,           // the line has to contain one of them
  takes: Takes = :nothing,       // unless the verb has a reader of its own
  extras: List<Text> = [],       // other words that go with this verb
  unless: List<Text> = [],       // phrases in which one of its words has another sense
  is_lenient: Bool = false,      // it only looks, so strange words may stand beside a known one
  can_be_refused: Bool = false,  // so "don't" is never taken for a word on your card
}

const giving: List<Text> = ["give", "pass", "hand", "deal", "slide", "lend"]
const swapping: List<Text> = ["swap", "swop", "trade", "exchange", "switch"]

fn is_trading(word: Str) -> Bool {
  giving.has(words.root(word)) or swapping.has(words.root(word))
}

// The plainer a farewell, the less of the line they need to follow. One of these leaves if it comes
// after the last comma while they write, whatever came before.
const closing_farewells: List<Text> = ["goodbye", "good bye", "bye"]

// A line that begins with one of these leaves, whatever follows.
const opening_farewells: List<Text> = closing_farewells + ["good night", "goodnight"]

// Any of these ends the run in a line that they can follow, even one that speaks of the next visit.
const farewells: List<Text> = opening_farewells + ["see you"]

// To start the next visit, a line has to have one of the first, or be no more than one of the
// second.
const returning: List<Text> = ["come back", "visit again"]
const later_days: List<Text> = ["tomorrow", "next visit", "next day", "next week"]

const undoings: List<Text> = [
  "undo", "take that back", "take it back", "swap them back", "swap it back", "undo the swap",
  "undo the trade",
]

// What a farewell may say of the next visit, besides the phrases that would start it.
const next_time = Grammar {
  phrases: ["be back", "next time", "in the morning"],
  extras: [
    "come", "coming", "back", "visit", "see", "until", "till", "same", "time", "morning",
    "afternoon", "evening", "night",
  ],
}

// Every line is tried against most of them, so they're put together when the program is built.
const grammars: List<Grammar> = Verb.all.map(grammar_of)

fn Verb.grammar(self) -> read Grammar { grammars[Int(self)] }

fn grammar_of(verb: Verb) -> Grammar {
  match verb {
    :help => Grammar {
      phrases: [
        "help", "commands", "instructions", "can i say", "how do i play", "me a hand", "us a hand",
      ],
      extras: ["give", "lend"],
    }
    :hint => Grammar {
      phrases: [
        "hint", "stuck", "what now", "what next", "what should i do", "i give up", "we give up",
      ],
    }
    :come_back => Grammar { phrases: returning + later_days, extras: ["leave", "see", "later"] }
    :leave => Grammar {
      phrases: farewells
        + ["leave", "q", "quit", "exit", "farewell", "cheerio", "must go", "go home"],
      extras: ["good", "soon", "later", "thanks"],
    }
    :recall => Grammar {
      phrases: ["last time", "visit", "yesterday", "remember me"],
      extras: [
        "remember", "recall", "tell", "about", "happened", "last", "earlier", "previous", "my",
        "our",
      ],
    }
    :ask_for_story => Grammar {
      phrases: ["story", "memory", "share", "one of yours"],
      takes: :card,
      extras: story_verbs + [
        "go", "about", "nice", "good", "new", "different", "true", "happy", "little", "short",
        "childhood", "favorite", "favourite",
      ],
    }
    :offer => Grammar {
      phrases: [
        "share", "a memory", "my memory", "mine", "i remember", "my turn", "my story", "a story",
      ],
      extras: ["tell", "give", "offer", "my", "own", "got", "memory"],
    }
    :reminisce => Grammar {
      phrases: ["i remember", "when i was", "i once", "once i", "once when", "one time", "one day"],
    }
    :pry => Grammar {
      phrases: ["sugar bowl", "face down", "worst", "secret", "seventy years"],
      takes: :anything,
    }
    :who_changed => Grammar {
      phrases: [
        "changed", "change", "moved", "who put", "who did", "who touched", "history", "recolored",
        "recoloured", "altered", "mood was", "mood were",
      ],
      takes: :tile,
      extras: ["who", "why", "when", "tell", "about", "mood"],
      is_lenient: true,
    }
    :open_shoebox => Grammar {
      phrases: ["shoebox", "shoe box"],
      extras: [
        "open", "look", "show", "see", "examine", "check", "lift", "lid", "inside", "into", "ask",
        "tell", "about",
      ],
    }
    :look => Grammar {
      phrases: [
        "look", "table", "deck", "cards", "memories", "list", "status", "mood", "feeling",
        "how are you", "in your hand", "in her hand", "in nell hand", "in birdie hand",
      ],
      extras: ["around", "show", "see", "hand", "today"],
    }
    :introduce => Grammar {
      phrases: [
        "who are you", "yourself", "yourselves", "how old", "about nell", "about birdie",
        "who is nell", "who is birdie",
      ],
      extras: ["tell", "about", "introduce"],
    }
    :compare => Grammar {
      phrases: ["compare", "side by side", "lay", "both tellings", "both versions", "two tellings"],
      takes: :card,
      extras: ["put", "show", "down", "together", "telling", "version", "story", "memory"],
      is_lenient: true,
    }
    :coax => Grammar {
      phrases: [
        "coax", "happened", "truth", "whose", "go on", "settle", "who is right", "whos right",
      ],
      takes: :card,
      extras: ["tell", "about", "actually", "truly", "story", "memory"],
      can_be_refused: true,
    }
    :why => Grammar {
      phrases: ["why"],
      takes: :card,
      extras: [
        "tell", "told", "say", "said", "take", "took", "taken", "keep", "kept", "hide", "hid",
        "lie", "lied", "pretend", "pretended", "blame", "never", "long", "time",
      ],
      can_be_refused: true,
    }
    :doubt => Grammar {
      phrases: [
        "doubt", "question", "challenge", "dispute", "are you sure", "not sure", "dont believe",
        "not believe", "dont think", "was there really", "was it really", "wrong",
      ],
      takes: :tile,
      extras: ["about", "telling", "version"],
      unless: ["a question", "question about"],
      can_be_refused: true,
    }
    :undo => Grammar { phrases: undoings }
    :show => Grammar { phrases: ["show"], extras: ["only", "alone", "everyone", "shoebox"] }
    :ask | :ask_about_memento => Grammar {
      phrases: [
        "ask", "about", "tell", "show", "look", "hear", "describe", "read", "examine", "remember",
        "talk", "who is", "who was", "where was", "when was",
      ],
      takes: :card,
      extras: ["telling", "version", "side", "story", "memory", "question"],
      is_lenient: true,
    }
    :pour => Grammar {
      phrases: ["pour", "tea", "cup", "cuppa", "kettle", "teapot", "top up", "refill"],
      extras: [
        "give", "pass", "offer", "make", "serve", "put", "fill", "brew", "drink", "fresh", "hot",
        "nice", "lovely", "strong", "pot", "milk", "sugar", "second", "third", "everyone",
      ],
    }
    :feed => Grammar {
      phrases: ["biscuit", "cake", "scone", "shortbread"],
      extras: [
        "give", "pass", "offer", "serve", "cut", "eat", "tin", "slice", "piece", "nice", "everyone",
      ],
    }
    :praise => Grammar {
      phrases: [
        "thank", "thanks", "sorry", "apologize", "apologise", "compliment", "praise", "hug",
        "comfort", "love you", "lovely", "beautiful", "wonderful", "hold hands", "her hand",
        "nell hand", "birdie hand", "kind", "believe you",
      ],
      extras: ["give", "say", "hold", "take", "pat", "squeeze", "word", "look"],
      unless: ["what kind", "which kind"],
    }
    :sing => Grammar {
      phrases: ["sing", "hum", "song", "music", "tune", "wireless", "radio"],
      extras: ["play", "put", "turn", "old"],
    }
    :swap => Grammar {
      phrases: swapping,
      extras: ["suggest", "propose", "make", "back", "other", "own", "memory", "story"],
    }
    :give => Grammar {
      phrases: giving + ["let nell have", "let birdie have"],
      extras: ["suggest", "across", "back", "other", "own", "memory", "story"],
      unless: ["a hand", "other hand", "your hand"],
    }
    :greet => Grammar {
      phrases: [
        "hello", "hi", "hey", "hullo", "good morning", "good afternoon", "good evening",
        "good to see you", "nice to see you", "lovely to see you",
      ],
      extras: ["say"],
    }
    :wait => Grammar {
      phrases: ["wait", "sit", "listen", "nod", "smile", "say nothing"],
      extras: ["quietly", "while", "down"],
    }
    :never_mind => Grammar {
      phrases: [
        "never mind",
        "nevermind",
        "cancel",
        "stop",
        "forget it",
        "no never mind",
        "never mind id rather not",
      ],
      extras: ["sorry", "thanks"],
    }
    :decline => Grammar {
      phrases: ["no", "not now", "not yet", "later", "rather not"],
      extras: ["thanks", "maybe"],
    }
    :agree => Grammar { phrases: ["yes", "yeah", "ok", "okay", "sure", "all right", "of course"] }
    :name_only | :check_on_yours | :ask_how | :ask_whether => Grammar { phrases: [] }
  }
}

// The line has one of the verb's phrases, whatever else it has.
fn Verb.is_in(self, roots: [Text]) -> Bool { not @grammar().phrases_in(roots).is_empty() }

// Returns the words of each phrase that the line contains.
fn Grammar.phrases_in(self, roots: [Text]) -> List<Text> {
  var found = List<Text>()
  if has_phrase(roots, @unless) { return found }
  for phrase in @phrases {
    run = words.roots(phrase)
    if contains_run(roots, run) { found.extend(run) }
  }

  found
}

// Returns the words that are neither the verb's nor small talk, or none if the line has none of its
// phrases.
fn Grammar.rest_of(self, roots: [Text]) -> List<Text>? {
  found = @phrases_in(roots)
  if found.is_empty() { none } else { things_in(roots, found + @extra_roots()) }
}

fn Grammar.extra_roots(self) -> List<Text> { @extras.map(word => words.root(word)) }

// Words that may stand in any line without changing what it means.
const small_talk = Set.of(words.roots("""
  a an the this that these those it its one some any another more again both two each all
  i im id ill me we us you your youre she her they them their there here
  is are was were be been do does did have has had can could would will shall should may might
  to of in on at for with from by up out over and or but so then now just really very much quite bit
  what which how please lets let like want try ask gently kindly oh well ok okay
  dear dears ladies sister sisters twin twins card tile
  """))

fn is_small_talk(root: Str) -> Bool { small_talk.has(root) or Sister.from_name(root) is not none }

// These may be on your card, as in "I don't remember", but in a move they never stand for it.
const refusals = Set.of(words.roots("""
  no not never nor neither nothing none
  dont doesnt didnt cant cannot wont wouldnt shouldnt mustnt shant isnt wasnt
  """))

// Whole lines that only sound like a move.
const idioms: List<Text> = ["i pass", "ill pass", "i will pass", "kind of", "give up", "i give in"]

// Whole lines that do as "never mind" does. Any other no, such as "no one", may be an answer.
const demurrals: List<Text> = ["no thanks", "no thank you", "not now", "id rather not"]
