# Notes

## Open questions about the spec
- **May the player skip ahead?** The spec only binds the partner. A player who says that the fox
  kissed a queen who is somewhere else is believed, and the program says what must have happened in
  between. Only what no journey could put right is impossible: the dead and the destroyed taking
  part, or a second marriage. A player's word that leaves no possible sentence is refused.
- **Is a full stop a word?** Here it isn't. Either side may end a sentence before or after its word.
- **When is "afterward"?** When the player types `/end`, or the input ends. A hope that comes true
  doesn't end the story: the partner takes up another.

## Rules that must always hold
1. My partner adds exactly one word on each turn, and no earlier word ever changes.
2. My partner never leaves me with a sentence that can't be finished.
3. My partner never steers toward something that our story has made impossible.
4. A finished sentence changes who is where and who has what, just as it says. An unfinished one
   changes nothing, and whatever is dead or destroyed stays so.
5. What my partner shows me afterward is what it really meant at each turn, and it keeps that secret
   until then.
