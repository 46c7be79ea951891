# That Happened to Me

Nell and Birdie are ninety, and can't agree whose childhood was whose. They deal it out at the
kitchen table, as cards of four pastel tiles: a place, a season, an object and a companion. Sit
with them, get to the bottom of a few, find out what's under the sugar bowl, and leave them a
memory of your own.

    stet build
    tmp/main

You type a line, and they answer. Each run is one visit, and they remember the earlier ones.

    > give the picnic to Birdie

    Nell slides the picnic across. Birdie is wistful, and as she turns it over, the
    season she remembers changes color.

    before  [   the dunes   ] [  high summer  ] [  a whole ham  ] [    Grandad    ]
    Birdie  [   the dunes   ] [    autumn     ] [  a whole ham  ] [    Grandad    ]
                                  ^ wistful

| Say something like | To |
|-|-|
| `ask about the bicycle`, `look` | hear one card, or see them all |
| `tell me a story`, `ask Nell for a story` | hear the earliest card that isn't settled |
| `suggest a swap`, `give the picnic to Birdie` | have a card retold |
| `pour tea`, `pass the biscuits`, `hum a song`, `thank Nell` | turn their moods |
| `doubt the snow` | challenge a tile |
| `compare the sledge`, then `coax them` | lay two tellings side by side, and learn what happened |
| `who changed the snow?`, `what did we do last time?` | hear the history |
| `share a memory` | tell them one of yours |
| `hint`, `help`, `come back tomorrow`, `goodbye` | get unstuck, start the next visit, or leave |

You can ask about a trade or a treat without making it, but only in certain words. With "did" in the
line, they read out today's visit. With "how do", "how can", "what is" or "what does", and no "did",
you get the help. Any other question is an offer, so "shall we swap?" and even "what's a swap?" trade
cards, and "would you like some tea?" pours it.

A giddy sister changes the place, a wistful one the season, a fond one the object and a prickly one
the companion. The worst day is a story of losing a child.

Visits are kept in `that-happened-to-me` under `$XDG_DATA_HOME` or `~/.local/share`. For a fresh
pair of sisters, name another folder, as in `tmp/main --kitchen tmp/others --seed 1`. The seed picks
their life story. `--color` keeps the pastels in a pipe, and `NO_COLOR` turns them off.

## What's proved
- Every true detail of every card is in at least one sister's telling. A saved file is checked
  against this as it's read.
- When a card is handed over, exactly one of the receiver's tiles changes, and it's the one for her
  mood. The giver's tile can change only to the truth, and no other card changes.
- A tile that changes in a swap, or is owned up to, is recorded with the sister who changed it and
  the mood that she was in.
- No move at the table removes a card, alters a truth, or erases a recorded change or visit.
- A line that they can't follow is misheard, and changes nothing at all.
- A line that they take as asking for a story, or as a question about a trade or a treat, changes no
  card, mood or memory of yours. One that they take as a goodbye ends the run and spends no visit.
  Which lines they take that way is only tested.
- Your card joins the deck as you arrive for the third visit after you told it, with the four
  details that they wrote down. No other arrival brings it.

## What's only tested
- Which lines they can follow, what they take them to mean, and how your answers become tiles. Many
  ways of asking for a story, asking about a move, trading and saying goodbye are compared with the
  plainest way, after random play.
- Everything that's printed, including that they read a tile's history out correctly, and what
  goes in the diary of each visit.
- That after any random play, the hints alone lead to the bottom of every card and the worst day.
- Saving: each run is the next visit, what you saw survives a power cut, a damaged file is left
  alone, and a second visitor is turned away.
