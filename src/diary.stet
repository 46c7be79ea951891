// What the sisters remember of each visit.
import ./script

// Each happening is worded to follow "Last time,".
pub data Visit { cups: Size = 0, happenings: List<Text> = [] }

// Nothing has been forgotten.
pub spec fn Visit.continues(self, earlier: Visit) -> Bool {
  @cups >= earlier.cups
    and @happenings.size >= earlier.happenings.size
    and every at, happening in earlier.happenings { @happenings[at] == happening }
}

// Returns what they'd bring up first about this visit.
pub fn Visit.highlight(self) -> Text {
  @happenings.last() else if @cups > 0 { @tea_poured() } else { "you just sat with us" }
}

pub fn Visit.account(self) -> Text {
  var things = copy @happenings
  if @cups > 0 { things.push(@tea_poured()) }
  if things.is_empty() { return "You just sat with us." }
  things.map(thing => "{script.capitalized(thing)}.").join(" ")
}

fn Visit.tea_poured(self) -> Text { "you poured {@cups.with_noun("cup", "cups")} of tea" }

expect Visit {}.highlight() == "you just sat with us"
expect Visit { cups: 1, happenings: ["we sang"] }.account() == "We sang. You poured 1 cup of tea."
