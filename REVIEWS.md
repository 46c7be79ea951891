# Reviews

## 2027-01-06, of a9423f4
I found four bugs, all in how a line is read. Each changes a card or a mood that you didn't ask to
change. I saw no panic, and no lost truth or visit.

### What I tried
- 120 random games through the built program, some 24,000 lines, with odd words on my card and the
  program killed now and then. After each line, the save had every true detail. All 885 trades that
  were taken back left the cards as before, and the hints led every game to one ending, on time.
- About 250 lines by hand: ways of taking back, trading, treating, doubting and leaving, and answers
  while they write.
- A save that's cut short, empty, linked, or replaced or removed during a visit; two runs at once; bad
  bytes; and the program piped into itself.
- A line of 40,000 words, tiles of 3,000 words and 1,000 visits each took under a second. 1,000 swaps,
  each taken back, took 4 s.

### Bugs, worst first
Each input starts in a new folder, with `tmp/main --kitchen DIR --seed 1`. A slash separates lines.

1. **A word that has left a card still gets that card traded, in place of the one that has it.**
   - Input: `give the sledge to Nell` / `undo` / `swap Doris Pike`
   - Right: the picnic crosses, as it does without the first two lines. It's the only card with Doris
     Pike on it, in either telling. Rule 11 says that a trade moves "the cards that I name… and no
     other", and the first trade was taken back "as if I had never made it".
   - Seen: "Birdie slides the sledge across", and it's retold.
   - Also: after `give the picnic to Birdie` / `undo`, only the kiss has autumn on it, but `swap the
     autumn`, `ask about the autumn` and `compare the autumn` each pick the picnic. The swap does so
     too if the tile was owned up to, with `doubt Birdie's season` in place of `undo`.

2. **A move is made on the very thing that "but" leaves out.**
   - Input: `swap any card but the picnic`, or `give Birdie any card but the picnic`
   - Right: the picnic stays. NOTES.md has a refused move misheard, and has them ask which card is
     meant by "another". Either would do.
   - Seen: the picnic alone crosses, and Birdie changes its season.
   - Also: `pour tea for everyone but Nell` pours for Nell too, and turns her fond. `pour tea` /
     `doubt all but the ham` doubts just the ham.

3. **Doubting a tile by its words and its kind doubts the other sister's tile.**
   - Input: `doubt the autumn season`
   - Right: Birdie gives up the autumn in the kiss, as she does for `doubt the autumn`. It's the only
     autumn, it's false, and she isn't prickly.
   - Seen: "You put a finger on a heatwave", which is Nell's true tile. Nell takes offense, and the
     autumn stays.
   - Also when "season" is in your own tile: `share a memory` / `I fell off a jetty` / `the lake` /
     `the rainy season` / `a rope` / `Sam` / `come back tomorrow` three times / `hum a song` /
     `give mine to Nell` / `doubt the rainy season` doubts Nell's "autumn", and she gives it up.

4. **A treat for one sister goes to both, if the other is spoken to and the line has "and" or "or".**
   - Input: `Nell, give Birdie a biscuit or two`, or `Nell, pour Birdie tea with milk and sugar`
   - Right: only Birdie's mood turns. NOTES.md says that "Nell, give Birdie a biscuit" is for Birdie
     alone, and the tea is too if the line stops at "milk".
   - Seen: "They are both giddy", or "They are both fond".

### Known gaps, for the owner to decide
README.md or NOTES.md allows each of these. I tried them, and they could hurt a player.
- **Should trying to correct an answer go on your card for good?** While they write, "can I take that
  back?" and "undo please" are answers. My one memory was saved with the season "can I take that
  back?", and it can't be corrected.
- **Should an answer be able to throw away the memory that you're telling?** "It was a good night" and
  "Goodbye was the last thing he said" end the run, and "can we come back to that?" spends a visit.
  The answers so far are lost.
- **Should remarking on a slip end the chance to take it back?** After a trade, "that was the wrong
  card" counts as a doubt, and "what happened?" or "why did you do that?" as coaxing. None of them
  changes a card or a mood, but "undo" then gets "There's no trade to take back, dear." So it does
  after "sorry", which is a kind word.
- **Should their own name for your card trade another one?** They call it "your memory" and "yours".
  But with the picnic being talked about, "give your memory to Birdie" trades the picnic.
- **Should a question about a move make it?** "What would undo do?" takes the trade back, and "what's
  a swap?" trades two cards, which puts the trade before it beyond taking back.
- **Should "undo" with no trade count as a line?** Rule 19 says that it changes nothing, but a bare
  "swap" after it picks other cards, and a yes to their invitation comes too late.

## 2027-01-06, a second look, of c09be82
The code is as it was for the review above, whose bugs are still open. I found six more, again all in
how a line is read. I saw no panic, and no fault in saving.

### What I tried
- About 120 lines by hand: breaking off while they write, endearments, double negatives, treats and
  showings for two, numbered visits, both worst days, and play after the ending.
- Tiles of my own that are also words that they know ("May", "my sister", "my bell"), and a game played
  by the hints to its ending with Chinese, Hindi and accents on my card.
- Doubting each sister's every tile of the eight tales, by her name and its words, for 20 seeds.
- The largest and smallest seeds, odd and linked folders, and `HOME` and `XDG_DATA_HOME` unset. A real
  terminal, with and without color, ended by Ctrl-C, Ctrl-D and a hangup. A save that fails partway
  through a visit, which exits with 1 and keeps every trade that was shown. These all held.

### Bugs, worst first
Each input starts in a new folder, with `tmp/main --kitchen DIR --seed 1`. A slash separates lines.

1. **"Actually, never mind" is written on your one memory for good.**
   - Input: `share a memory` / `I fell off a jetty` / `the lake` / `summer` / `a rope` /
     `actually, never mind`
   - Right: they stop and keep nothing, as for `oh never mind`. They've told you to say "never mind",
     and NOTES.md says that a line that asks "to stop or to leave" isn't an answer.
   - Seen: the memory is saved with the companion "actually, never mind", and they refuse another. On
     visit 4, Birdie tells it: "And a rope, and actually, never mind!"
   - Also: `wait, never mind`, `never mind, it doesn't matter`, `never mind, I'll tell you later` and
     `no, stop`. `I have to go now, goodbye` becomes the companion too, and doesn't leave.

2. **Doubting one sister's tile by its words doubts her twin's, even on another card.**
   - Input: `hum a song` / `give the bicycle to Nell` / `doubt Birdie's autumn`
   - Right: Birdie gives up the autumn in the kiss, as she does without the first two lines. It's the
     only autumn that she has.
   - Seen: Nell gives up the autumn in the bicycle, and Birdie keeps hers.
   - Also: with seed 2, follow the hints until the worst day is out. `doubt Birdie's scarf`, which is
     the red one, has Nell confess to the grey.

3. **A tile of yours that reads "May" or "Will" is ignored, and another card is used.**
   - Input: `share a memory` / `I fell off a jetty` / `the lake` / `May` / `a rope` / `Will` /
     `tomorrow` three times / `ask about the picnic` / `swap Will`
   - Right: your card alone crosses, as it does with Sam in place of Will. NOTES.md allows "swap
     Father", and rule 11 says that no other card moves.
   - Seen: the picnic and the goose are traded, and yours stays.
   - Also: in place of the swap, `who changed May?` gives the picnic's history, against rule 3, and
     `doubt May` gets "What, all of it?" and the picnic. Both work with June. With the companion "my
     sister", `doubt my sister` gets "What, all of it?" too.

4. **An endearment trades a card.**
   - Input: `ask about the picnic` / `give my love to Birdie`, or `give Birdie my love`
   - Right: no card moves, since none was offered. It could be a kind word, or be misheard, as `give my
     regards to Birdie` is.
   - Seen: the picnic crosses, and Birdie changes its season.
   - Also: if your card's object is "my lamb", `give my lamb to Birdie` trades the picnic.

5. **A treat or a showing for both sisters reaches only one.**
   - Input: `pour tea for Nell, then Birdie`, or `Nell, pour tea for both sisters`
   - Right: both turn fond, as they do for `pour tea for Nell then for Birdie`.
   - Seen: "You pour for Nell", and Birdie gets none.
   - Also: `Birdie, pour tea for the two of you` and `hug Nell then Birdie`. With the bell found and
     Birdie's bicycle false, `show the bell to Nell, then Birdie` gets "Nothing is taken back."

6. **Saying that a tile isn't wrong doubts it.**
   - Input: `I don't think the snow is wrong`, or `I don't believe Birdie is wrong about the snow`
   - Right: nothing changes. NOTES.md says that a refused move is misheard.
   - Seen: "You put a finger on winter snow", and Birdie gives it up.

### Known gaps, for the owner to decide
README.md or NOTES.md allows each of these. I tried them, and they could hurt a player.
- **Should "leave the card with Nell" end the run?** It does, as do "leave this one" and "leave Nell
  be", since only "it", "that", "her" and "them" are excepted. "Let's come back to that later" spends a
  visit. Each puts your last trade beyond taking back.
- **Should every "give" be a trade?** "Birdie, give up the snow" asks her to own up, but trades the
  sledge. "Give Birdie a kiss" trades the kiss, and "give it a try" the card being talked about.
- **Should coaxing one sister get a tile from the other?** After `pour tea` / `compare the picnic`, both
  are fond and each has a false tile, but `coax Nell` has Birdie own up.
- **Should a line that only looks answer another question?** With "the secret garden" on your card and
  the worst day not yet out, "who changed the secret garden?" gets the sugar bowl and no history. On
  visit 6, "remember the second last visit" reads out visit 2.
