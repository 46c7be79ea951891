// The two sisters, their moods, and the four kinds of tile that moods work on.

pub table Sister | title: Str {
  nell           | "Nell"
  birdie         | "Birdie"
}

pub fn Sister.twin(self) -> Sister {
  claim result != self

  match self {
    :nell => :birdie
    :birdie => :nell
  }
}

// The tiles of a memory, from left to right.
pub type Slot = place | season | object | companion

// Each mood recolors one kind of tile.
pub table Mood | slot: Slot {
  giddy        | :place
  wistful      | :season
  fond         | :object
  prickly      | :companion
}

pub type Treat = tea | biscuit | kind_word | song

// The first cup soothes her, the second goes to her head, and the third sets her thinking.
pub table mood_after(treat: Treat, mood: Mood) -> Mood {
  :tea       | :prickly or :wistful => :fond
  :tea       | :fond                => :giddy
  :tea       | :giddy               => :wistful
  :biscuit   | _                    => :giddy
  :kind_word | _                    => :fond
  :song      | _                    => :wistful
}
