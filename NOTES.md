# Notes

## Rules that must always hold
1. My partner adds exactly one word on each turn, and no earlier word ever changes.
2. My partner never leaves me with a sentence that can't be finished.
3. My partner never steers toward something that our story has made impossible, even if I wished it
   or it was set aside earlier.
4. A finished sentence changes who is where and who has what, just as it says. An unfinished one
   changes nothing, and whatever is dead or destroyed stays so.
5. What my partner shows me afterward is what it really meant at each turn. Until then it keeps that
   secret, and no refusal, hint or message shows which offer it's working on.
6. My partner never has the dead or the destroyed do anything, whether it names them or says "it".
7. Nobody moves, dies or is carried off unless the sentence says so or needs it, and a deed kills or
   destroys only what it was done to.
8. No offer is dropped while it's possible, and the afterword tells truly what became of each. It
   never calls a wish lost if the wisher did what they wished while it was open.
9. My partner never hopes for a child's wedding, whoever brought the child in or wished for it, and
   whatever words it has added itself.
10. Every word that a hint offers is accepted if I type it next.
11. Asking for a hint changes nothing. The game and its afterword go on exactly as they would have.

## Other rules that a player would notice

### Sentences
- A refused line costs no turn, and says why or suggests what would fit.
- The player may skip ahead, and the program says what must have happened in between. Only what no
  journey could put right is impossible: the dead and the destroyed taking part, or marrying while a
  spouse lives.
- A word is accepted if the sentence can be finished as it's plainly meant. It's refused if the only
  way on is a dodge: making "the cake" into "the cake shop", taking a name for an adjective, denying
  it all, nonsense or bad English.
- A full stop isn't a word. Either side may end a sentence before or after its word, and the partner
  may end one as soon as it's whole, but not straight after a verb that it doesn't know.
- Everyday irregular past tenses such as "shot" and "froze" count as verbs that the program doesn't
  know, and can still be nouns. After a wishing verb's "to", so does any new word with no capital.
- The first word of a sentence gets a capital as it's added. A comma means nothing, and is kept
  unless a full stop takes its place.
- The story is in the third person. There are no questions, quotations or sentences that begin with
  "when" or "if".
- Only the last 30 words of a longer sentence are repeated on each turn.

### The partner
- The partner jumps over a step, or sends someone to where they already are, only if the words so far
  leave it no other ending, or none that spares the open wishes, or to take a payoff. Next it prefers
  the plainest reading, even over its own plot.
- The partner puts no adverb before a verb's stem, or between a verb and a subject that the story
  knows as a thing, a place or gone, since the player would have few verbs to choose from.
- A hope is given up in mid-sentence if the best ending left would rule it out. If it was for an
  offer, the partner comes back to it should the sentence end otherwise. With too little left for a
  plot, the partner hopes for a new character.
- When its current hope comes true the partner says so at once, and takes up another without saying
  what it is. A deed needn't name the hoped-for weapon, if that's in the doer's hand at the time.
- A name that the partner gives is never one that the story has used, for anyone or anything, living
  or gone, even in the same sentence. It makes names up once its usual ones are taken.

### What a sentence means
- Eating, killing, smashing, dying and vanishing are for good. The gone can still be thought of,
  spoken of, mourned or buried. Whoever was in a destroyed place, or leaves for nowhere, is on the
  road.
- "Killed in the garden" only puts the doer there. Nor is anything eaten, killed or wrecked for
  following "on", "over", "around", "along", "outside" or "past", or eaten for following "off". The
  one exception is "munched on", which eats.
- A person who collapses, breaks or breaks down lives, and keeps what they have. A thing or a place
  that does is destroyed.
- The gone can't be described by name, except in what someone says, so "The cake was delicious" is
  refused once it's eaten.
- What's denied, wished for or only said doesn't happen, and whoever only seemed dead is alive. What
  someone says runs on until a clause has a subject of its own. A verb that the program doesn't know
  changes nothing by itself. "No king" names nobody.
- A noun names one living thing at a time, so "a key" is the key if there is one. "A cake" is a new
  one once the last is gone, and "a fox" is never a fox who has a name. A possessive is only color.
- A pronoun means the latest to be named whom it fits, even if they're gone. "It" is a thing, a beast,
  a monster or a place, as suits the verb. "They" are a plural, several who were named side by side,
  or else the last two.
- "It" stands for nothing if it rained or snowed. Where it would mean something gone, it also does in
  a description ("It was dark"), and any other verb is refused as it would be with the noun, even
  after "and" or "to". A word in -ing straight after "was" counts as a verb. As a subject, "it" never
  passes over a place that's just been destroyed. While "it" means someone or something that isn't
  gone, a description is about them, so "It was dark in the cave" puts a beast there.
- A new capitalized name with no article is a place where the sentence calls for one ("went to
  Camelot", "slept in Camelot", "left Camelot"), and otherwise a person. A thing gets a name only by
  "named" or "called".
- A name that the player types means whoever has it. It's always printed as it was written when its
  owner came into the story.
- Any other new word is a person, a thing or a place according to its first use. Newcomers appear
  where the action is, and a teapot comes to life if it enters the story by doing something. A new
  subject starts at the place that's named, or else beside its object, or else beside the last
  subject. A new thing that's given, dropped, eaten, broken or used is already in hand.
- "Someone" and "somebody" may be characters, and are printed without "the", as are "anyone",
  "something", "anything" and "everything".
- "Everyone" and "everybody" are never a character. They're refused, with a reason that asks who,
  where they would go somewhere, take, give, put down or be given something, marry, destroy or die.
  Anything else that they do changes nothing, even "Everyone laughed in the garden". "They" never
  means them.
- A thing goes with its holder, and can only be taken from where it is, or from whoever has it.
  Notions such as a shadow aren't kept track of, so the partner falls back on one when no noun says
  where a thing is.
- To see, watch, notice, spot or admire a place, or to look, stare, point, gaze, glance, peer or glare
  at one, moves nobody. A destroyed place can't be looked at. To see a person or a thing, one has to
  be there. "In the forest" still says where the looker is, even in "saw a cottage in the forest".
- A place may be said to be in another, but they stay two places.

### Offers
- A wish counts whichever side says its words. "Wanted the ring" is a wish to take it, so a new noun
  there is a thing. Of several wishers or objects, the first counts.
- A place or a weapon that the wish's clause names is part of it, but not where a journey starts or
  whom or where a thing is to be taken from. A wish to take the ring to the castle is a wish to go
  there with it.
- A wish to go somewhere with a thing needs both. A wish to take pays off wherever and however the
  wisher gets the thing, though it's lost with its named place or weapon.
- A wish is no offer if it's denied, hearsay, already open, already so, or impossible at the full
  stop. Nor is one that its own sentence goes on to fulfill. A gift is already so if the receiver
  has it, and a putting down if the thing lies at the named place. Ivy's wish to marry Rufus is the
  same as his to marry her.
- A newcomer is an offer if the player typed the noun or the name that brought them in, they aren't
  gone at the full stop, and they have no part in a wish that the sentence offers.
- A wish pays off when it happens. One to go or take also does once the wisher is there or has the
  thing, even in passing. A newcomer pays off when the partner's current hope comes true with them
  in it.
- Eating, killing, wrecking, giving and putting down are done by each of the subjects, and by whoever
  is "with" them, so a wish or a hope comes true for any of those. A wished weapon has to be named, or
  be in the wisher's own hand, or for a joint wedding in either's.
- Of several who take or carry a thing, only the one who gets it has their wish. Another's stays open,
  and may yet be lost.
- An offer that's impossible at a full stop is lost for good. So a lost wish to marry stays lost, even
  if a spouse later dies and the two do marry.
- Of the open newcomers, the partner takes people first, then things, then places, and the oldest of
  each. One for whom there's no plot yet waits.
- A newcomer's plot has someone or something from the partner's own plot if it can, or from its last
  one if that's over. The partner returns to any plot that it set aside, unless that has meanwhile
  happened or become impossible.
- The partner rules out an open wish only if the words so far leave it no choice, or to make its
  current hope come true, or to let a couple's wedding stand.
- The player hands the partner a payoff by typing a verb for an open wish's deed, in a clause whose
  subject is the wisher, or either of the two for a wedding. Any verb that could have told the wish
  will do, so "fled" is for going, and "brought" for getting a thing to a place. A denial, a wish or
  hearsay hands it nothing.
- The partner takes a payoff by the fewest words, whatever steps that jumps over, and keeps to it for
  as long as the player's words allow. It names the wished weapon or place only if it has to. It may
  say "it" for a thing that's just been named, but never "him" or "her". Of several wishes that fit,
  it takes the latest that it can without ruling out another, as above.
- The afterword lists the offers of one sentence in the order of their words.

### Weddings
- A child is a baby, child, boy, girl, kid, toddler, infant, newborn, tot, lad, lass, youngster, teen,
  teenager, schoolboy, schoolgirl or schoolchild. A relative is a father, mother, brother, sister,
  son, daughter, uncle, aunt, grandfather or grandmother. Plurals count, and a name makes no
  difference. Each of these nouns is always a person, and never an adjective, so no noun follows it.
- Children, relatives and those whose noun the partner doesn't know are *ineligible*. That includes
  "someone", and whoever has only a name. An ineligible newcomer gets a plot that isn't a wedding.
- The partner chooses no words that have someone ineligible marry or be married, even in a wish or a
  denial, unless an open wish is for that couple or the words so far leave no other ending. So it adds
  no spouse to "The baby married", and no "baby" to "the married". It doesn't try to undo what the
  player's words already say.
- After two subjects and a verb for marrying, it names no spouse, even in a wish or a denial, and even
  if their wedding rules out a wish. So "Ivy and Rufus married" is refused if either has a spouse.
  It may name one if either is ineligible, unless an open wish is for that couple.
- An eligible new person's plot has at most a 30% chance of being a wedding, unless no other plot is
  as close to the partner's own.

### Hints
- A hint has three different words, or as many as it can find. Asking again gives the same answer.
- If the story alone left it with no word at all, it would say so, since the word that the partner
  expects is a secret.
- Where the plainest reading needs a verb, it has only verbs. Adverbs, and adjectives before a noun,
  only make up the three.
- After "the", those who are in the story come before new ones, even if the verb doesn't suit them.
  Of those, the gone come last.
- A player who ends the sentence whenever that's offered, and otherwise types the first word, gets no
  sentence of more than 20 words.
- It leaves out any word that would marry off someone ineligible, even one who is in the story or
  whose wedding is wished for, unless it has no other word.
- A name is spelled as it was first written. Any other word is in lower case, even to begin a sentence.
