# Notes

## Open questions about the spec
- **Whose tiles does a retelling start from?** Each sister has her own telling of every card. One
  who is handed a card retells her own, with one tile recolored. If she copied her sister's, a true
  detail that only she remembered would be lost.
- **What is a visit?** One run of the program, however short. "Come back tomorrow" also starts one.
- **How many is "several visits later"?** Three.
- **What does "seeded" mean?** The stories are written by hand, and a seed picks their details,
  whose they were, and which worst day the sisters had.

## Rules that must always hold
1. Every true detail survives with at least one sister, however much I make them swap.
2. A sister who is handed a card changes exactly one of her tiles, and her mood decides which.
3. They can always tell me who changed a tile, and in what mood.
4. When they mishear me, nothing changes.
5. They never forget a visit, or anything that I saw happen in one.
6. My memory comes back three visits after I tell it, with none of my details lost.
7. Nothing that I do puts the truth out of reach, and that includes the worst day.
