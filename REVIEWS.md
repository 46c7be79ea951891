# Reviews

## 2027-01-06, of a9423f4
I found four bugs, all in how a line is read. Each changes a card or a mood that you didn't ask to
change. I saw no panic, and no lost truth or visit.

### What I tried
- 120 random games through the built program, some 24,000 lines, with odd words on my card and the
  program killed now and then. After each line, the save had every true detail. All 885 trades that
  were taken back left the cards as before, and the hints led every game to one ending, on time.
- About 250 lines by hand: ways of taking back, trading, treating, doubting and leaving, and answers
  while they write.
- A save that's cut short, empty, linked, or replaced or removed during a visit; two runs at once; bad
  bytes; and the program piped into itself.
- A line of 40,000 words, tiles of 3,000 words and 1,000 visits each took under a second. 1,000 swaps,
  each taken back, took 4 s.

### Bugs, worst first
Each input starts in a new folder, with `tmp/main --kitchen DIR --seed 1`. A slash separates lines.

1. **A word that has left a card still gets that card traded, in place of the one that has it.**
   - Input: `give the sledge to Nell` / `undo` / `swap Doris Pike`
   - Right: the picnic crosses, as it does without the first two lines. It's the only card with Doris
     Pike on it, in either telling. Rule 11 says that a trade moves "the cards that I name… and no
     other", and the first trade was taken back "as if I had never made it".
   - Seen: "Birdie slides the sledge across", and it's retold.
   - Also: after `give the picnic to Birdie` / `undo`, only the kiss has autumn on it, but `swap the
     autumn`, `ask about the autumn` and `compare the autumn` each pick the picnic. The swap does so
     too if the tile was owned up to, with `doubt Birdie's season` in place of `undo`.

2. **A move is made on the very thing that "but" leaves out.**
   - Input: `swap any card but the picnic`, or `give Birdie any card but the picnic`
   - Right: the picnic stays. NOTES.md has a refused move misheard, and has them ask which card is
     meant by "another". Either would do.
   - Seen: the picnic alone crosses, and Birdie changes its season.
   - Also: `pour tea for everyone but Nell` pours for Nell too, and turns her fond. `pour tea` /
     `doubt all but the ham` doubts just the ham.

3. **Doubting a tile by its words and its kind doubts the other sister's tile.**
   - Input: `doubt the autumn season`
   - Right: Birdie gives up the autumn in the kiss, as she does for `doubt the autumn`. It's the only
     autumn, it's false, and she isn't prickly.
   - Seen: "You put a finger on a heatwave", which is Nell's true tile. Nell takes offense, and the
     autumn stays.
   - Also when "season" is in your own tile: `share a memory` / `I fell off a jetty` / `the lake` /
     `the rainy season` / `a rope` / `Sam` / `come back tomorrow` three times / `hum a song` /
     `give mine to Nell` / `doubt the rainy season` doubts Nell's "autumn", and she gives it up.

4. **A treat for one sister goes to both, if the other is spoken to and the line has "and" or "or".**
   - Input: `Nell, give Birdie a biscuit or two`, or `Nell, pour Birdie tea with milk and sugar`
   - Right: only Birdie's mood turns. NOTES.md says that "Nell, give Birdie a biscuit" is for Birdie
     alone, and the tea is too if the line stops at "milk".
   - Seen: "They are both giddy", or "They are both fond".

### Known gaps, for the owner to decide
README.md or NOTES.md allows each of these. I tried them, and they could hurt a player.
- **Should trying to correct an answer go on your card for good?** While they write, "can I take that
  back?" and "undo please" are answers. My one memory was saved with the season "can I take that
  back?", and it can't be corrected.
- **Should an answer be able to throw away the memory that you're telling?** "It was a good night" and
  "Goodbye was the last thing he said" end the run, and "can we come back to that?" spends a visit.
  The answers so far are lost.
- **Should remarking on a slip end the chance to take it back?** After a trade, "that was the wrong
  card" counts as a doubt, and "what happened?" or "why did you do that?" as coaxing. None of them
  changes a card or a mood, but "undo" then gets "There's no trade to take back, dear." So it does
  after "sorry", which is a kind word.
- **Should their own name for your card trade another one?** They call it "your memory" and "yours".
  But with the picnic being talked about, "give your memory to Birdie" trades the picnic.
- **Should a question about a move make it?** "What would undo do?" takes the trade back, and "what's
  a swap?" trades two cards, which puts the trade before it beyond taking back.
- **Should "undo" with no trade count as a line?** Rule 19 says that it changes nothing, but a bare
  "swap" after it picks other cards, and a yes to their invitation comes too late.
