// What the sisters remember of each visit.
import ./script
import ./sisters { Treat }

// Each happening is worded to follow "Last time,".
pub data Visit {
  cups: Size = 0,
  happenings: List<Text> = [],
  treats: List<Treat> = [],  // each kind once, leaving out tea
}

// Nothing has been forgotten.
pub spec fn Visit.continues(self, earlier: Visit) -> Bool {
  @cups >= earlier.cups
    and (every treat: Treat { @treats.has(treat) or not earlier.treats.has(treat) })
    and @happenings.size >= earlier.happenings.size
    and every at, happening in earlier.happenings { @happenings[at] == happening }
}

// Returns what they'd bring up first about this visit.
pub fn Visit.highlight(self) -> Text {
  @happenings.last() else @treats_given().first() else "you just sat with us"
}

pub fn Visit.account(self) -> Text {
  things = @happenings + @treats_given()
  if things.is_empty() { return "You just sat with us." }
  things.map(thing => "{script.capitalized(thing)}.").join(" ")
}

fn Visit.treats_given(self) -> List<Text> {
  var given = List<Text>()
  if @cups > 0 {
    given.push("you poured {@cups.with_noun("cup", "cups")} of tea")
  }

  if @treats.has(:biscuit) { given.push("you passed the biscuits") }
  if @treats.has(:song) { given.push("you gave us a song") }
  if @treats.has(:kind_word) { given.push("you said something kind") }
  given
}

expect Visit {}.highlight() == "you just sat with us"
expect Visit { cups: 1, happenings: ["we sang"] }.account() == "We sang. You poured 1 cup of tea."
