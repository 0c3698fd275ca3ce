# Reviews

## 2027-01-09, at 52e009c

### What I tried
- About 4,000 random games of 100 to 800 lines, with odd names and marks: no panic, and none was slow.
- Following hints to the end of 20,000 sentences, after random words in 800 games. Each hint had three
  words, no followed hint was refused, and none took more than 18 further words to end its sentence.
- CRLF, bad UTF-8, no last newline, extreme seeds, a word of a million letters, the program piped into
  itself, and 25,000 lines of "and", "who" and the like (a minute). Nothing went wrong.
- About 200 everyday sentences, given straight to the sentence reader, and then games aimed at those
  that it misread. All that's below was seen in a game with the built program.

### Bugs, worst first
Each input is the seed, and then the lines to type.

1. **The partner hopes for a schoolboy's wedding.** Seed 16: `Then`, `wanted`, `marry`, `schoolboy`,
   `Then`, `married`, `frog.`
   - Right: NOTES.md lists a schoolboy as a child, so the wish is no offer (rule 11), and the partner
     adds no word that marries one off. With `schoolgirl`, the wish is rightly no offer.
   - Seen: the partner adds a noun of its own, "Then Felix wanted to marry a schoolboy frog.", and takes
     up that wish. At the wedding it says "That's just what I was hoping for!" Likewise on seed 0,
     `Then`, `married`, `schoolboy` gives "Then Greta married a schoolboy elf." This isn't README.md's
     limit about "an infant king": the player typed only the child's noun.
2. **Eating in a place destroys the place.** Seed 20: `Otto`, `in`, `tower.`
   - Right: "Otto ate in a tower." puts Otto at the tower, and destroys nothing (rules 4 and 7).
   - Seen: "Now the tower is gone for good, and Otto is on the road, and Wanda is on the road, and the
     cake is on the road." After `Otto`, `in`, /hint offers "mill", and `mill.` destroys the mill.
3. **A name that ends in -ly is lost at the start of a sentence.** Seed 0: `Emily`, `laughed.`, `/world`
   - Right: Emily comes into the story as a person, as Alice, Harry and Mary do. README.md says that you
     can bring in any person, and NOTES.md that a new capitalized name is one.
   - Seen: the partner answers "Emily Greta", the sentence is "Emily Greta laughed.", and there's no
     Emily in /world or among the offers. It answers Sally, Molly, Billy, Lily, Kelly, Polly and Holly
     in the same way.
4. **Whoever sends someone away goes along.** Seed 11: `Then`, `sent`, `goblin`, `Ivy.`
   - Right: "Then Rufus sent a goblin to Ivy." moves the goblin to the castle, and doesn't take Rufus
     there. Nobody moves unless the sentence says so or needs it (rule 7).
   - Seen: "Now Rufus is at the castle, and the goblin is at the castle." On seed 21, `Then`, `sent`,
     `pancake`, `Wanda.` likewise moves the sender.

### For the owner to decide
- **Children whose noun isn't listed.** Seed 7: `Then`, `wanted`, `marry`, `preschooler.`, `/end` shows "I
  wanted a story in which Mab married the preschooler." So do `granddaughter.` and `daughter.` This
  follows NOTES.md's list, and its leave to wish for any other wedding, but rule 11 promises more.
  Should a wish to marry an unknown noun or a relative be an offer?
- **A person who is "crushed" or "ruined" dies.** Seed 9: `Then`, `was`, `crushed.` gives "Now Nell is gone
  for good.", though the player may mean a feeling. A person who "broke" lives.
- **"The wizard named ..." is a second wizard.** Seed 11: `The`, `named`, `died.` gives "The wizard named
  Boris died." The partner chose both "wizard" and "Boris", and Rufus the wizard lives on.
- **Unknown nouns that look like adjectives.** Seed 11: `Then`, `met`, `puppy` gives "Then Rufus met a puppy
  witch.", so the puppy is no newcomer. It is one if it's typed with a full stop.
- **A new person who is gone to becomes a place,** as README.md says. Seed 11: `Then`, `went`, `Alice.` It
  can't be undone, and the partner then hopes that "Rufus hid the ring at Alice".

## 2027-01-09, at 17891a6

The code is the same as in the review above, so its bugs are still open. These are others.

### What I tried
- About 200 sentences and short stories, each aimed at over many seeds in the built program: "named",
  several doers or objects, a place at the start of a sentence, wishes that are shared, and new nouns
  once they're gone. The partner often ends a sentence early, so I never reached the cases that I
  wanted of "after", "put on" or "saw the goblin with the axe". Those and hearsay are untried.
- 1,500 random games about weddings, children and deaths, with a hint after each line. No panic, each
  hint had three words, and neither a hint nor the partner named a baby, boy or girl as a spouse.
- Hints at the end of four games of 5,000 lines, full of newcomers, deaths, wishes or weddings. Each
  took about 20 ms or less.

### Bugs, worst first
Each input is the seed, and then the lines to type.

1. **The partner gives one character's name to another, and then mixes the two up.** So it can hope
   for a baby's wedding. Seed 469: `Then`, `met`, `baby.`, `laughed.`, `the`, `named`, `laughed.`,
   `laughed.`, `the`, `named`, `wanted`, `marry`, `/end`
   - Right: a baby's wish to marry is no offer, and the partner adds no spouse to it (rule 11).
   - Seen: after "the pirate named Orla laughed" comes "the baby named Orla wanted to marry Bruno."
     The partner said "baby", both "Orla"s and "Bruno". The afterword has "I wanted a story in which
     Orla married Bruno."
   - It also kills the wrong one. Seed 8: `Boris`, `laughed.`, `the`, `named`, `died.`, `/world`. The
     partner makes it "the ogre named Boris died." An ogre should die (rule 4). Instead the player's
     own Boris is gone for good, that offer is lost, and the only ogre lives on.
2. **A wish that's carried out with someone else is called lost.** Seed 64: `Then`, `wanted`, `eat`,
   `sausage.`, `and`, `ate`, `sausage.`, `/end`
   - Right: "Otto wanted to eat the sausage. Mab and Otto ate a sausage." pays off his wish, as a wish
     "pays off when it happens", and the afterword tells that truly (rule 8).
   - Seen: "Otto ate the sausage: lost, as the sausage is gone for good." Likewise on seed 188, `Then`,
     `wanted`, `kill`, `troll.`, `wanted`, `teapot.`, `and`, `killed`, `troll.` gives "Ada and Rufus
     killed a troll.", and "Rufus slew the troll: lost".
3. **Joining or visiting someone in a place ends somewhere else.** Seed 20: `In`, `tower`, `joined`,
   `ogre.`
   - Right: "In the tower Wanda joined the ogre." leaves both at the tower (rule 4).
   - Seen: Wanda, who was at the tower, leaves it: "Now Wanda is at the swamp." On seed 13, `In`,
     `cave`, `visited`, `ogre.` likewise takes Jasper from the cave to the tavern.
4. **What's gone is accepted if its noun isn't listed, and the partner dodges it.** Seed 9: `Then`,
   `ate`, `donut.`, `took`, `donut`, `.`
   - Right: the second `donut` is refused, as NOTES.md says of making "the cake" into "the cake shop".
     With a full stop, `donut.` is rightly refused: "the donut is gone for good".
   - Seen: "Nell took the donut apple.", and "Now Nell has the apple."
5. **A newcomer doesn't appear where the action is,** though NOTES.md says so. Seed 575: `Bruno`, `in`,
   `box.`, `/world`
   - Right: after "Bruno hid in the box.", the box is with Bruno at the forest.
   - Seen: "Now the box is on the road.", while Bruno is still at the forest. The partner then means
     to say "Bruno ran to the box." Seed 11, `In`, `box`, `laughed.` does the same.
   - Also on seed 15, `Wanda`, `Jasper`, `Alice.` gives "Wanda greeted Jasper and Alice." Jasper is at
     the mill, so all three should end up there. Instead Alice appears at the market, and "So first
     Wanda went to the mill, and Wanda went to the market", a journey that nothing needs (rule 7).
6. **A name that ends in -ed is lost after "and".** Seed 15: `Wanda`, `Jasper`, `Fred.`, `/end`
   - Right: "Wanda greeted Jasper and Fred." brings in Fred, as a person and an offer, as it does Alice.
   - Seen: no Fred comes into the story, and the offers are "None this time." So too with Ned and Alfred.

### For the owner to decide
- **A thing that's sold to nobody is kept.** Seed 36: `Then`, `sold`, `fiddle.`, `/world` gives "Then Otto
  sold the fiddle.", and still "Otto has the fiddle." Should it leave his hands, as one that's lost does?
- **"Perhaps" and "maybe" tell facts.** Seed 0: `Perhaps`, `died.` gives "Perhaps Greta died.", and "Now
  Greta is gone for good." It can't be undone. Should it count as only said?
- **Poisoning food destroys it.** Seed 3: `Then`, `poisoned`, `pancake.` gives "Now the pancake is gone for
  good.", so nobody can go on to eat it.

## What became of these

The owner has settled all eight questions: each stays as it is, and README.md's limits give them.

Bugs 1 to 3 of the first review are fixed, and so are bugs 1 and 2 of the second. Still open are bug 4
of the first, and bugs 3 to 6 of the second.
