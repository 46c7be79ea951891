# That Happened to Me

This is a story game for the terminal. Nell and Birdie are twins of ninety, and can't agree whose
childhood was whose. They deal it out at the kitchen table, as cards of four pastel tiles: a place, a
season, an object and a companion. You sit with them, get to the bottom of their tales, find out what's
under the sugar bowl, leave them a memory of your own, and help them fill the shoebox.

## A first visit
Build the program, and start it in a new folder with seed 7, which gives you the sisters shown here.

    stet build
    tmp/main --kitchen tmp/first --seed 7

They welcome you and lay out four cards. Then you type a line, and they answer. Here are two lines,
each with the whole of its answer.

    > give the picnic to Birdie

    Nell slides the picnic across. Birdie is wistful, and as she turns it over, the
    season she remembers changes color.

    before  [  Long Meadow  ] [  high summer  ] [  a whole ham  ] [    Grandad    ]
    Birdie  [  Long Meadow  ] [    autumn     ] [  a whole ham  ] [    Grandad    ]
                                  ^ wistful

    Birdie: No, not high summer. It was autumn. Everything lovely was.
    Birdie: Oh, my picnic! It was at Long Meadow, in autumn, with a whole ham on a
            clean cloth, and Grandad fell asleep with one hand on my hair. I didn't
            move for two hours.
    Nell:   That happened to me. You were in bed with measles. I was the one at the
            picnic.

    > pour tea

    You pour for Nell and Birdie. The tea is the color of a good saddle.

    Nell:   You warmed the cup. Nobody warms the cup.
    Birdie: Oh, that's gone right to my toes. You are a good creature.

    They are both fond.

Go on with `doubt the snow`, `compare the sledge` and `coax them`, and you'll hear what really happened
with the sledge. Type `hint` whenever you're stuck, and `goodbye` to leave. Each run is one visit,
however short, and they remember the earlier ones, so the same command now starts your second.

## Where visits are kept
Visits are kept in the folder that you name with `--kitchen`, or else in `that-happened-to-me` under
`$XDG_DATA_HOME` or `~/.local/share`. For a fresh pair of sisters, name a new folder. `--seed` picks their
life story, which is otherwise left to chance. `--color` keeps the pastels in a pipe, and `NO_COLOR`
turns them off.

## How to play
| Say something like | To |
|-|-|
| `ask about the bicycle`, `look` | hear one card, or see them all |
| `tell me a story`, `ask Nell for a story` | hear the earliest card that isn't settled |
| `suggest a swap`, `give the picnic to Birdie` | have a card retold |
| `undo`, `take that back`, `swap them back` | take back your last trade |
| `pour tea`, `pass the biscuits`, `hum a song`, `thank Nell` | turn their moods |
| `doubt the snow`, `doubt Birdie's autumn` | challenge a tile |
| `compare the sledge`, then `coax them` | lay two tellings side by side, and learn what happened |
| `who changed the snow?`, `what did we do last time?` | hear the history |
| `share a memory` | tell them one of yours |
| `open the shoebox`, `ask about the bell` | see what's been found, with clues to the rest, or hear about one |
| `show them the bell`, `show Nell the bell` | put right the card that a memento belongs to |
| `hint`, `help`, `come back tomorrow`, `goodbye` | get unstuck, start the next visit, or leave |

**Moods.** Each sister has her own telling of every card. When she's handed a card she retells it, and
her mood changes one of her tiles. A giddy sister changes the place, a wistful one the season, a fond one
the object and a prickly one the companion.

Treats turn their moods. Tea makes a prickly or wistful sister fond, a fond one giddy, and a giddy one
wistful. A biscuit makes her giddy, a song wistful, and a kind word fond. A treat for nobody in particular
is for both.

**Settling a card.** Wherever two tellings differ, one of them is right. A sister gives up a false tile
if you doubt it and she isn't prickly, or if you coax her and she's fond. Once the tellings lie side by
side and match, you hear what happened, and the card is settled. When three are settled, the worst day
comes out from under the sugar bowl. It's a story of losing a child.

**Taking a trade back.** You can take a trade back until your next trade, treat, doubt, coaxing or showing,
or the end of the visit. The cards return, and read as they did before. The sisters still remember the
trade, and keep any memento that it turned up.

**Your card.** They keep one memory of yours. Say "share a memory", and answer their five questions while
they write it down, or say "never mind" to stop. It comes back across the table three visits later.

**Mementos.** Each of the eight tales has a memento. Once you know what happened, hand the card to the
sister that it happened to, while she feels as she did that day, and she'll go and find it. If her mood is
wrong, her twin gives you a clue. The story ends when all eight are found, the worst day and your card are
settled, and no tile is false. You can go on visiting afterward.

## Limits
The sisters go by your words, and not by the sense. A line that they can't follow is misheard, and changes
nothing. These are the places where they may surprise you.

**Asking about a move**
- You can ask about a move without making it, but only in certain words. With "did" in the line, they read
  out today's visit. With "how do", "how can", "what is" or "what does", and no "did", you get the help.
  These five phrases are taken word for word, so "what's" isn't "what is".
- That goes for trades, taking one back, treats, showing a memento, moves made by the words "doubt", "coax"
  or "share", starting a visit, and leaving with no farewell. Other words still make their moves, so "why
  did you lie?" and "what is the truth?" coax, and "did I challenge the snow?" doubts it.
- Any other question is an offer, so "shall we swap?" and even "what's a swap?" trade cards, and "would you
  like some tea?" pours it.

**"But"**
- A trade, treat, doubt or showing with "but" in it is misheard, unless that's the very first word. So "but
  swap the picnic" trades it, and even the harmless "oh, but swap the picnic" doesn't.
- They never work out what "but" leaves out. Other lines skip it, so a question about a move is answered,
  and "coax all but the picnic" coaxes the picnic.

**Trades, and taking them back**
- "Swap the picnic with Nell" doesn't say who gets it, so it just crosses the table. "To Nell" does say.
- "Give my love to Birdie" and "give your memory to Birdie" trade the card being talked about.
- "Take it back", "swap it back", "undo the swap" and "undo the trade" all mean "undo". But "swap the picnic
  back", "swap back" and "give it back" are new trades.
- "That was the wrong card" is a doubt, so it ends the chance to undo.

**Treats, doubts and coaxing**
- "Nell, give Birdie a biscuit or two" treats both, and "pour tea for Nell, then Birdie" treats only Nell.
- "Doubt the autumn season" and "doubt Birdie's season in Nell's kiss" can doubt the other sister's tile.
- "I don't think the snow is wrong" doubts the snow.
- "Coax Nell" may get a tile from Birdie.

**Leaving, and coming back**
- The farewells are "goodbye", "bye", "good night" and "see you". A line that begins with one of the first
  three leaves at any time, whatever follows.
- Starting a visit needs "come back" or "visit again", or else the whole line has to be "tomorrow", "next
  day", "next week" or "next visit". So "will you be here tomorrow?" is misheard, but "let's come back to
  that later" spends a visit. A line that has a farewell too ends the run instead, even if it mentions
  tomorrow or next week.
- "Leave" followed by "it", "that", "her" or "them" is misheard, but "leave the card with Nell" ends the
  run. A farewell outranks that rule, so "I'll leave it there, goodbye" leaves.
- "A good night out" is taken for a farewell, even while they write, since it has "good night" and nothing
  else but small words. "A good night at the fair" is an answer.

**While they write your card**
- A yes starts them writing only as the next line that they understand after asking for your memory.
- Your memory can't be corrected once it's written, and even "look" is taken for an answer.
- A line that ends with a comma and just "goodbye" or "bye" leaves. Any other that doesn't leave stops them
  if it has "never mind" anywhere, or ends with a comma and just "stop". So do the whole lines "no thanks",
  "no thank you", "not now" and "I'd rather not".
- Breaking off goes by those words and that comma. "Gran said never mind" and "we shouted, stop" stop them,
  and "she said, goodbye" leaves. "We waved goodbye" and "the bus stop" are answers, but so are "no stop",
  "no, stop writing" and "I have to go now. Goodbye". A line such as "I remember the sea, never mind" still
  starts them writing, with all of it as your story.
- If you ask for a story or about a move, they only repeat their question. A line that just tells of such a
  thing, as "Grandad would read me a story" does, is an answer.
- "Undo" and the other phrases for it, as whole lines, only get the question again. "I take it back" and
  "can I take that back?" go on your card.
- "Leave it" and "will you be here tomorrow?" are misheard here too, and they repeat their question. "We had
  to leave it" is an answer.
- "No one" is an answer. It's also what they write if they ask who was with you, and you say just "on my
  own" or "I was on my own".

**Naming your card, its tiles and the mementos**
- They label your card "yours", but you have to call it "mine". "Compare yours" is about the card being
  talked about.
- If "May" or "Will" is on your card, it names your tile only straight after "about" or a verb for trading,
  doubting, coaxing, comparing or asking, or in a doubt such as "doubt Birdie's May", and never before "I",
  "we" or "you". Anywhere else it's a small word, so "swap the picnic for Will" trades just the picnic, and
  "look at May" only looks. But "a swap will do" is taken to name Will.
- No other small word names a tile. To doubt one such as "my sister" or "no one", call it "the companion",
  or end the line with whose it is and all of its words, as in "doubt Birdie's no one".
- A memento can only be asked about or shown, one at a time. If its name is on your card too, call yours
  "my bell".

## What's proved
These rules say what happens to the cards, moods and history once the sisters have decided what your
line means. It isn't proved that they pick the move, card, tile or sister that you meant, that the
answer is printed rightly, or that the program can't stop on a bug.

**Cards and history**
- Every true detail of every card is in at least one sister's telling.
- A tile that changes in a swap, or is owned up to, is recorded with the sister who changed it and
  the mood that she was in. When they go through a tile's history, each change is spoken by that
  sister, in order, and she ends by naming that mood.
- A sister who recolors a tile always picks a different thing from her old tile and from the truth.
  That "Autumn" and "the autumn" count as the same thing is only tested.
- No move at the table removes a card, alters a truth, or erases a recorded change or visit.

**Lines that change nothing**
- A line that they can't follow is misheard, and changes nothing at all.
- Only a trade or its taking back, a treat, a doubt, a coaxing, a showing or "come back" can change a
  card or a mood. So asking about a card or a memento, looking, opening the shoebox, comparing, asking
  who changed a tile, recalling a visit, help and hints leave them all as they were, even while they're
  writing down your memory.
- Asking for help, for a story or about a move changes no card, mood or memory of yours, spends no
  visit, and doesn't end the run. While they write, a line that also breaks off counts as that instead.
- They start writing down your memory only at a line that offers it or asks after it, or at a yes
  when they asked for it in answer to the last line that they understood.
- While they write, a line with the words "never mind" in it stops them or leaves, and nothing goes on
  your card. Cutting a line into words is only tested.
- A line that leaves, such as "goodbye" or "quit", ends the run, and no other does. Only a line that
  starts the next visit, such as "come back" or "tomorrow", spends one. It spends just one, and changes
  no tile or holder of a card that was already out.

**Naming a card**
- If some card has all the words that they look up, in its name or in either telling now, the card that
  they find has them all too. Which of your words they look up is only tested, and so is finding a card
  by words that no card has any more.

**Trades**
- A trade that names the worst day moves no card. In any other, each card that's named crosses the
  table once, unless it was to go to the sister who has it already. So a sister who is named to get a
  card ends up with it.
- A bare swap takes one card from each sister who has one to trade, and it's the one being talked
  about if that's hers.
- Exactly one of the receiver's tiles changes, and it's the one for her mood, as listed above. The
  giver's tile can change only to the truth. No other card changes, and no mood.

**Taking a trade back**
- Once you take a trade back, every card is in the same hands, with the same tiles, as before you made
  it. No mood turns, and no memento is found or lost. Each tile that goes back is recorded with its
  sister and her mood.
- If your last trade moved a card, you can take it back once. The next trade, treat, doubt, coaxing,
  showing or "come back" ends that chance, even if it comes to nothing. While you stay, no other line
  does. Leaving ends it too, but that's only tested.
- When there's no trade to take back, asking changes no card, mood or history.

**Moods**
- A treat turns the mood of each sister that it's for, as listed above, and no other. It changes no
  card.
- A doubted sister gives up a false tile unless she's prickly, and turns prickly if she alone was
  right. Any other doubt changes no card or mood.
- Coaxing gets a tile only from a fond sister. It gets exactly one whenever the tellings are side by
  side and a fond sister has a false one.
- Owning up to a doubt or a coaxing changes just that tile. It leaves her wistful and her twin as she
  was, unless the same line settles the worst day.

**The worst day, and your card**
- A card becomes settled, meaning that you've heard what happened, only when its tellings are side by
  side and both are true. For the worst day, the sister who carries it has to be fond too. Coaxing
  settles a card that has got that far.
- The worst day is in the deck, once, as soon as three other cards are settled, and never before.
- A card's tellings are laid side by side only by comparing or coaxing that card.
- Your card joins the deck as you arrive for the third visit after you told it, and at no other
  arrival. Its true details are the four that they wrote down, though a sister may tell it otherwise.

**Mementos, and the ending**
- A memento turns up exactly when its tale, already settled, is traded to the sister that it happened
  to while she's in that tale's mood. It's never lost or found twice, and the finds keep their order.
- Showing a memento has each sister that it's shown to own up to all her false tiles of its card, in the
  tiles' history. No other tile changes, no card moves, and no mood turns.
- The ending comes at the line that first makes all of this so, and at no other: the eight mementos are
  found, the worst day and your card are settled, and no tile is false. It's never undone or repeated.

## What's checked as it runs
A saved file is refused, and left alone, if it has no cards, if it has lost a true detail, if it has
the worst day out too soon or not in time, or if your memory was told on a visit that never happened.
So is one with a tile of the worst day falsified, or an ending with a memento missing. Each find has to
be there just once, and made on a real visit by the owner of a settled tale.

## What's only tested
- Which lines they can follow, what they take them to mean, and how your answers become tiles. Many
  ways of asking for a story, asking about a move, trading and saying goodbye are compared with the
  plainest way, after random play. Trades of one card or two are also checked against where each card
  should end up, and treats against who they're for.
- That a doubt by a sister's name and her tile's words goes to that tile. Every tile of each sister is
  doubted so, and compared with naming it by its kind and its card.
- Which card is the one being talked about, and which lines are answers while they write down your
  memory.
- Everything else that's printed, including the scene in which the worst day comes out, and what goes
  in the diary of each visit. After random play, they're asked about every tile, and about the visit
  on which each was changed.
- The order in which cards go back, that a tile gets its old tint and is next retold as it would have
  been, and that a trade can't be taken back in a later run.
- Which memento and mood each tale has, when a clue is given, and what the shoebox lists.
- That after any random play, the hints alone lead to the bottom of every card, and on to the ending.
- That the example above runs as shown.
- Saving: each run is the next visit, every kind of change survives a power cut, an older file still
  opens, a damaged one is left alone, and a second visitor is turned away.
