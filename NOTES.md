# Notes

## Rules that must always hold
1. Every true detail survives with at least one sister, however much I make them swap.
2. A sister who is handed a card in a trade changes exactly one of her tiles, and her mood decides
   which.
3. They can always tell me who changed a tile, and in what mood.
4. They never forget a visit, or a change that I saw made in one.
5. When they mishear me, nothing changes.
6. A line that only looks or listens leaves every card and mood as it was. Asking for a story leaves my
   memory alone too. So does a question that gets the help or today's visit, which also spends no visit
   and doesn't end the run.
7. Saying goodbye never spends another visit.
8. My words never pick a card that has lost them over one that has them.
9. A trade hands over the cards that I name, each to the sister that I name for it, and no other.
   But a trade that names the worst day moves no card.
10. Once I take a trade back, every card is in the same hands, with the same tiles, as before I made it.
    When there's no trade to take back, asking changes nothing.
11. When I doubt a sister's tile by her name and its words, it's her tile that's doubted.
12. Only a fond sister can be coaxed out of a tile.
13. The worst day comes out when three cards are settled, and not before. Mine counts as one.
14. A yes starts them writing my card only when they've just asked, and while they write, a line with
    "never mind" in it never goes on it.
15. My memory comes back three visits after I tell it, with none of my details lost.
16. A memento turns up only when its tale, already settled, crosses the table to the sister that it
    happened to, while she's in the mood of that day. It's never lost, or found twice.
17. Showing a memento only puts right tiles of its own card. It moves no card and changes no mood.
18. Nothing that I do puts the truth out of reach, and that includes the worst day. Whatever I've done,
    the hints alone lead to the ending, which comes once and never early.

## Other rules
These are the ones that neither SPEC.md nor README.md gives.

**Reading a line**
- A line that could change a card or a mood has to be understood to its last word. One that only looks
  may have strange words beside a known one. A refused move, such as "don't swap", is misheard. A
  refusal or a "but" gets a move misheard even if that word is on your card.
- Asking or telling them to make a trade or give a treat does it. The sister who is asked isn't the one
  who gets it, so "Nell, give Birdie a biscuit" is for Birdie alone. "Nell's" or "Birdie's" only says
  whose a card is. With one sister named, "your sister" or "her twin" is the other.
- A card that has your words now, in either telling, comes before one that only used to, even the one
  being talked about. If none has them now, the old card still answers.
- "Good-bye" and "goodnight" are only other spellings of the farewells, and "nevermind" of "never
  mind". "Good to see you" is a hello.

**Visits and tales**
- The first visit finds Nell prickly and Birdie wistful. Later, they wake in two different moods.
- The stories are written by hand, and the seed picks their details, whose they were, and which worst
  day the sisters had.
- Four tales are out on the first visit, and each later visit adds one, up to eight. Each arrives with
  one old mistake by each sister. Old mistakes aren't tinted, but those made on your visits are.
- Asking for a story or a memory, with no card named, gets the bicycle if every card is settled. A
  sister that you name tells it. "That story" is the one being talked about. With nobody else to do
  the telling, as in "share a memory", it offers yours.
- A visit's account ends with any tea, and then with those of these that apply, once each: "You passed
  the biscuits." "You gave us a song." "You said something kind." If nothing else happened, "Last
  time," gives the first of them. Each find goes in the diary, and so does the ending.

**Trades**
- If a sister recolors the last true copy of a tile, her twin catches it. That's recorded as a change.
- A card that's had in exchange, as in "give Birdie the picnic for the sledge", just crosses the table.
  "Swap it for the sledge" moves the card being talked about too, and is misheard if there's none.
- Two cards and two sisters pair off in the order that you name them. Two titles mean those two cards,
  even if both words are on your own. "My bicycle" or "that bicycle of mine" is yours.
- A trade can name a card by its title, or by a word on it that follows "the" or the like, or the
  verb: "the ham", "swap Father". Any other word from a card, as in "for real", gets it misheard.
- "Give Nell another card", or "all the cards", moves none. They ask which you mean.
- A trade that's refused for naming the worst day leaves that as the card being talked about.

**Taking a trade back**
- Only small words and the sisters' names may stand beside "undo" or another phrase for it. So "swap it
  back to Nell" is an undo, and "take the picnic back" and "make them swap them back" are misheard.
  With a card named, as in "swap it back for the sledge", it's a trade.
- The cards go back in the order that they crossed, and the last is the one being talked about. Both
  rows are printed, but aren't laid side by side again. Nobody retells anything, and no clue is given.
  A tile has the tint that it had before, and is next retold as it would have been. "Who changed" and
  the diary tell of both the trade and its taking back. If the trade found the last memento, and there's
  now nothing to put right, the ending follows Nell's last word.
- A move ends the chance even if they only ask which card you mean. With no trade to take back, asking
  still counts as a line, as a look does. So they may ask for your memory a line sooner, a bare swap
  may pick other cards, and a yes after it comes too late.

**Doubting and coaxing**
- "Birdie's autumn", "Birdie, I doubt your autumn", "doubt Birdie about the autumn" and "Birdie is wrong
  about the autumn" say whose tile it is, but "doubt the autumn, Birdie" only speaks to her. If she has
  a tile with those words, it's hers: in the card being talked about, or else the earliest, and then
  from place to companion. If she has none, the words alone decide. A doubt that ends with "Nell's" or
  "Birdie's" and the whole of her tile on your card is of that tile, even if its words are a refusal,
  a "but" or a memento's name, as in "doubt Birdie's everyone but Gran".
- The worst day's carrier says why only when she's fond, and that leaves them both fond.

**Your card**
- They ask for your memory on each visit until you've told it. While they write it down, any line with
  a word in it is an answer, unless it asks for help, for a story, about a move, to stop, to leave or
  to come back, or is misheard. "We had to leave" and "the next day" only tell of a thing, so they're
  answers. A memory that you break off isn't kept. Each sister recolors one tile before it comes back.
- Your "May" or "Will" is known as soon as it's written down, and also as one word of a tile. While your
  card is behind the clock, "ask about May" asks after it, and "swap Will" is misheard.

**Mementos**
- The mementos and their moods are: the bicycle's bell and the sledge's sieve, giddy; the picnic's sock
  and the goose's feather, fond; the dance's ribbon and the whale's barnacle, wistful; the prize's
  rosette and the kiss's hairpin, prickly.
- A clue is given only while the memento is missing, and doesn't name the mood. Each find or clue
  follows its own card's crossing.
- The shoebox lists the finds in the order found, and then the clues for settled tales, earliest card
  first. It opens after the ending too. The scene that settles the first tale mentions it. Your card
  isn't a tale.
- A sister who is shown a memento gives up her false tiles whatever her mood, from place to companion.
  Shown to nobody in particular, it's shown to both. Hearing about one doesn't change the card being
  talked about.
- A memento's name is a strange word until it's found. Then it means the memento, even if it's on your
  card, unless the line says "my", "of mine", "in mine" or "on mine". Doubting, comparing or giving one
  is misheard, and so is showing two in one line.
- Once every card that's out is settled and you've told your memory, the hints lead to each memento
  that can be found, then to the next visit while there's more to come, and then to each false tile.

**Running and saving**
- A blank line is ignored. When the input isn't a terminal, each line is echoed after "> ".
- A save from before the shoebox opens with an empty one, and its settled tales count.
- A save is refused unless each tile of the worst day is the truth, or the disguise that its carrier
  gave it.
- The program exits with 1 if another run has the same folder, if `--seed` isn't that folder's seed, or
  if the folder can't be read or saved. It exits with 2 for a wrong option.
