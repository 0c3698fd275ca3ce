# Reviews

## 2027-01-09, at 52e009c

### What I tried
- About 4,000 random games of 100 to 800 lines, with odd names and marks: no panic, and none was slow.
- Following hints to the end of 20,000 sentences, after random words in 800 games. Each hint had three
  words, no followed hint was refused, and none took more than 18 further words to end its sentence.
- CRLF, bad UTF-8, no last newline, extreme seeds, a word of a million letters, the program piped into
  itself, and 25,000 lines of "and", "who" and the like (a minute). Nothing went wrong.
- About 200 everyday sentences, given straight to the sentence reader, and then games aimed at those
  that it misread. All that's below was seen in a game with the built program.

### Bugs, worst first
Each input is the seed, and then the lines to type.

1. **The partner hopes for a schoolboy's wedding.** Seed 16: `Then`, `wanted`, `marry`, `schoolboy`,
   `Then`, `married`, `frog.`
   - Right: NOTES.md lists a schoolboy as a child, so the wish is no offer (rule 11), and the partner
     adds no word that marries one off. With `schoolgirl`, the wish is rightly no offer.
   - Seen: the partner adds a noun of its own, "Then Felix wanted to marry a schoolboy frog.", and takes
     up that wish. At the wedding it says "That's just what I was hoping for!" Likewise on seed 0,
     `Then`, `married`, `schoolboy` gives "Then Greta married a schoolboy elf." This isn't README.md's
     limit about "an infant king": the player typed only the child's noun.
2. **Eating in a place destroys the place.** Seed 20: `Otto`, `in`, `tower.`
   - Right: "Otto ate in a tower." puts Otto at the tower, and destroys nothing (rules 4 and 7).
   - Seen: "Now the tower is gone for good, and Otto is on the road, and Wanda is on the road, and the
     cake is on the road." After `Otto`, `in`, /hint offers "mill", and `mill.` destroys the mill.
3. **A name that ends in -ly is lost at the start of a sentence.** Seed 0: `Emily`, `laughed.`, `/world`
   - Right: Emily comes into the story as a person, as Alice, Harry and Mary do. README.md says that you
     can bring in any person, and NOTES.md that a new capitalized name is one.
   - Seen: the partner answers "Emily Greta", the sentence is "Emily Greta laughed.", and there's no
     Emily in /world or among the offers. It answers Sally, Molly, Billy, Lily, Kelly, Polly and Holly
     in the same way.
4. **Whoever sends someone away goes along.** Seed 11: `Then`, `sent`, `goblin`, `Ivy.`
   - Right: "Then Rufus sent a goblin to Ivy." moves the goblin to the castle, and doesn't take Rufus
     there. Nobody moves unless the sentence says so or needs it (rule 7).
   - Seen: "Now Rufus is at the castle, and the goblin is at the castle." On seed 21, `Then`, `sent`,
     `pancake`, `Wanda.` likewise moves the sender.

### For the owner to decide
- **Children whose noun isn't listed.** Seed 7: `Then`, `wanted`, `marry`, `preschooler.`, `/end` shows "I
  wanted a story in which Mab married the preschooler." So do `granddaughter.` and `daughter.` This
  follows NOTES.md's list, and its leave to wish for any other wedding, but rule 11 promises more.
  Should a wish to marry an unknown noun or a relative be an offer?
- **A person who is "crushed" or "ruined" dies.** Seed 9: `Then`, `was`, `crushed.` gives "Now Nell is gone
  for good.", though the player may mean a feeling. A person who "broke" lives.
- **"The wizard named ..." is a second wizard.** Seed 11: `The`, `named`, `died.` gives "The wizard named
  Boris died." The partner chose both "wizard" and "Boris", and Rufus the wizard lives on.
- **Unknown nouns that look like adjectives.** Seed 11: `Then`, `met`, `puppy` gives "Then Rufus met a puppy
  witch.", so the puppy is no newcomer. It is one if it's typed with a full stop.
- **A new person who is gone to becomes a place,** as README.md says. Seed 11: `Then`, `went`, `Alice.` It
  can't be undone, and the partner then hopes that "Rufus hid the ring at Alice".
