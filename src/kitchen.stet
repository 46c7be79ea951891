// Everything that lasts from one visit to the next, and the rules for changing it.
import ./cards { Card }
import ./sisters { Mood, Sister, Treat }
import ./tales { Tale }

const cards_at_first = 4

// What a card is a memory of.
pub type Subject = tale(tale: Tale, owner: Sister)

pub data Memory { subject: Subject, card: Card }

pub type Kitchen { pub readonly seed: Int, pub readonly deck: List<Memory>, moods: [Mood; 2] }

// The first visit always finds Nell prickly and Birdie wistful.
pub fn Kitchen.new(seed: Int) -> Kitchen {
  deck = tales.running_order(seed)[..cards_at_first].map(tale => deal(tale, seed))
  Kitchen { seed, deck, moods: [:prickly, :wistful] }
}

fn deal(tale: Tale, seed: Int) -> Memory {
  (card, owner) = tale.deal(seed)
  Memory { subject: :tale(tale, owner), card }
}

pub fn Kitchen.mood(self, sister: Sister) -> Mood { @moods[Int(sister)] }

pub fn Kitchen.treat(edit self, sister: Sister, treat: Treat) {
  @moods[Int(sister)] = sisters.mood_after(treat, @mood(sister))
}

pub fn Memory.title(self) -> Text {
  match @subject {
    :tale(tale, _) => tale.text().title
  }
}

// Returns the words that name the card as a whole.
pub fn Memory.names(self) -> Text {
  match @subject {
    :tale(tale, _) => "{tale.text().title} {tale.text().keywords}"
  }
}

// Returns a name that's short enough for the margin.
pub fn Memory.label(self) -> Text {
  match @subject {
    :tale(tale, _) => tale.name
  }
}
