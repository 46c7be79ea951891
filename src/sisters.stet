// The two sisters, their moods, and the four kinds of tile that moods work on.

pub table Sister | title: Str {
  nell           | "Nell"
  birdie         | "Birdie"
}

pub fn Sister.twin(self) -> Sister {
  claim result != self

  match self {
    :nell => :birdie
    :birdie => :nell
  }
}

// The tiles of a memory, from left to right.
pub type Slot = place | season | object | companion

// Each mood recolors one kind of tile.
pub table Mood | slot: Slot {
  giddy        | :place
  wistful      | :season
  fond         | :object
  prickly      | :companion
}

claim Mood.giddy.slot == :place and Mood.wistful.slot == :season
claim Mood.fond.slot == :object and Mood.prickly.slot == :companion

pub type Treat = tea | biscuit | kind_word | song

// The first cup soothes her, the second goes to her head, and the third sets her thinking.
pub table mood_after(treat: Treat, mood: Mood) -> Mood {
  :tea       | :prickly or :wistful => :fond
  :tea       | :fond                => :giddy
  :tea       | :giddy               => :wistful
  :biscuit   | _                    => :giddy
  :kind_word | _                    => :fond
  :song      | _                    => :wistful
}

// The rule for treats as README.md words it, for claims to hold the table above to.
pub spec fn Treat.turns(self, before: Mood, after: Mood) -> Bool {
  match after {
    :fond => self is :kind_word or (self is :tea and before is :prickly | :wistful)
    :giddy => self is :biscuit or (self is :tea and before is :fond)
    :wistful => self is :song or (self is :tea and before is :giddy)
    :prickly => false
  }
}
