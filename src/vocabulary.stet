// The words that the program knows, in lists. The lexicon is built from them.

// What a verb does in the story. It also decides what can follow the verb.
pub type Action =
  | travel
  | reach
  | pursue  // This is reaching someone, and not somewhere.
  | leave
  | grab
  | carry
  | give
  | drop
  | eat
  | slay
  | wreck
  | perish
  | collapse  // This is the end of a thing or a place, but not of a person.
  | marry
  | greet   // This needs the other person to be there.
  | handle  // This needs the thing to be there.
  | ponder  // This doesn't.
  | intend
  | emote
  | say
  | be
  | might

// A verb whose past isn't its stem and -ed is written as stem:past.
pub table verbs(action: Action) -> Str {
  :travel   => """
    go:went run:ran walk hurry fly:flew ride:rode sneak creep:crept swim:swam crawl return march
    wander come:came sail rush jump fall:fell travel move race dash stroll stumble leap:leapt
    skip:skipped hop:hopped drive:drove tiptoe head gallop slip:slipped step:stepped dive roll
    """
  :reach    => "enter reach visit approach climb explore cross search invade"
  :pursue   => "follow join chase"
  :leave    => "leave:left flee:fled escape depart abandon exit quit:quit"
  :grab     => """
    take:took steal:stole grab:grabbed snatch find:found seize catch:caught buy:bought win:won
    get:got have:had hold:held pick wear:wore fetch make:made bake cook build:built carry lift
    drag:dragged discover borrow keep:kept pocket collect draw:drew pull lead:led receive own
    """
  :carry    => "take:took carry drag:dragged lead:led pull fetch"
  :give     => "give:gave hand offer sell:sold lend:lent bring:brought send:sent pass return feed:fed"
  :drop     => "drop:dropped hide:hid lose:lost bury put:put throw:threw toss place fling:flung plant"
  :eat      => "eat:ate devour swallow gobble drink:drank munch gulp"
  :slay     => "slay:slew kill murder poison behead vanquish strangle drown"
  :wreck    => "smash break:broke burn destroy melt crush shatter wreck tear:tore ruin demolish"
  :perish   => "die perish drown explode melt crumble shatter vanish disappear"
  :collapse => "break:broke collapse"
  :marry    => "marry wed:wed"
  :greet    => """
    greet kiss hug:hugged tickle meet:met fight:fought bite:bit hit:hit thank tease insult push kick
    attack scold comfort help wake:woke see:saw watch trick frighten rescue save punch poke warn
    slap:slapped embrace challenge bless pinch scare defeat ask tell:told teach:taught surprise
    """
  :handle   => """
    polish open close touch sniff lick inspect examine shake:shook read:read paint clean wash
    rub:rubbed taste use play ring:rang lock unlock admire notice spot:spotted guard fix mend
    cut:cut ride:rode smell write:wrote show
    """
  :ponder   => """
    love hate miss remember mourn fear want need seek:sought like forget:forgot envy trust
    forgive:forgave curse call hear:heard imagine adore blame ignore begin:began start
    """
  :intend   => """
    want decide try refuse agree plan:planned long pretend hope promise wish begin:began start need
    forget:forgot love like
    """
  :emote    => """
    laugh sing:sang dance sneeze weep:wept cry smile sigh sleep:slept wait yawn snore scream giggle
    whistle frown tremble glow shine:shone sit:sat stand:stood lie:lay live stay look stare listen
    wave bow blush faint howl roar growl grin:grinned nod:nodded shrug:shrugged stop:stopped turn
    talk speak:spoke appear arrive rest work
    wake:woke hide:hid play open close rise:rose ring:rang burp hiccup rattle sparkle pray beg:begged
    shake:shook fight:fought kiss spin:spun kneel:knelt rain snow panic:panicked gasp hum:hummed
    """
  :say      => """
    say:said think:thought know:knew whisper shout realize believe hope dream promise wish wonder
    swear:swore mutter announce explain reply understand:understood
    """
  :be       => "be:was be:were become:became seem feel:felt look grow:grew remain get:got"
  :might    => "could would might must should did couldn't wouldn't didn't"
}

// These are only known to be past tenses. In all else they're guessed at, as any new word is.
pub const irregular_pasts = """
  meant let paid set spent chose shot cast struck stuck swung dug froze blew bent lit slid sank sprang
  laid shut split spat stung swept wound arose awoke beat bet bore bound burst clung cost dealt dreamt
  forbade hung hurt learnt mistook overcame overheard shrank slit spilt spread stank strode thrust
  undid upset withdrew wove wrung
  """

// The verbs that a rule singles out, where their action doesn't say enough.
//
// A form is a whole word, unless it ends in *, when it stands for every word that starts that way.
// So "notice*" covers "noticed", and "noticeing" too, which the lexicon accepts. A start can take
// in other verbs, as "go*" does "gobbled", so most rules ask for the action as well.
pub table VerbGroup | forms: Str {
  // Of the verbs that intend, these tell a wish, and the second lot only leads on to the next verb.
  wishing           | "want* wish* long* hope* hoping decide* deciding plan* promise* promising"
  beginning         | "begin* began start*"

  // This is the verb of "wanted the ring". An unknown one such as "wantoned" has the same action.
  wanting           | "want wanted wanting"

  // One can do these to a place from afar, and the second lot "at" one. Most of those aren't among
  // the verbs above, so in all else they're guessed at.
  sighting          | "see* saw watch* notice* noticing spot* admire* admiring"
  looking           | "look* stare* staring* point* gaze* gazing* glanc* peer* glare* glaring*"

  // Of the verbs that travel, this one can't be done on the spot.
  going             | "go* went"

  // Of the verbs that give, these can also get a thing to a place.
  delivering        | "bring* brought send* sent return*"

  // Of the verbs that leave, these can put a thing down.
  leaving           | "leave* leaving left abandon*"

  // Of the verbs that drop, this one can be done to what's gone.
  burying           | "bury* buried"

  // Of the verbs that eat, these call for a drink, and the second lot can be done "on" its food.
  drinking          | "drink drank gulped"
  munching          | "munch*"

  // Of the verbs that wreck, these can be done to a place.
  razing            | "burn* destroy* demolish* ruin* wreck*"

  // These can also describe a noun, as in "the married king".
  married           | "married wed wedded"

  // These need nobody to do them.
  weather           | "rain* snow*"

  // These can follow the "there" that begins a clause.
  existing          | "was were lived came"

  // Whoever only does these before "dead" is alive.
  seeming           | "seem seemed seeming look looked looking feel felt feeling"

  // Before anything but an adjective, these do more than describe.
  loose_link        | "get* got grow* grew feel* felt look*"

  // Of those, this one can be a taking, as in "got the key".
  getting           | "get* got"
}

// Each group's forms are split up once, as the program is built.
const group_forms: List<List<Text>> =
  VerbGroup.all.map(group => group.forms.words().map(form => "{form}"))

// `verb` is in lower case.
pub fn VerbGroup.has(self, verb: Str) -> Bool {
  group_forms[Int(self)].any(form => {
    if form.strip_suffix("*") is some(start) { verb.starts_with(start) } else { verb == form }
  })
}

pub const men = """
  king prince knight wizard man boy father brother uncle duke lord emperor monk grandfather son
  husband men
  """

pub const women = """
  queen princess witch woman girl mother sister aunt duchess lady empress nun grandmother daughter
  wife mermaid women
  """

pub const folk = """
  stranger baker sailor farmer thief pirate giant ghost robot guard cook doctor poet beggar hunter
  miller jester captain child baby friend soldier merchant tailor fairy elf troll ogre goblin dwarf
  vampire alien astronaut detective teacher clown priest shepherd servant hero villain neighbor
  people children enemy
  """

pub const beasts = """
  fox wolf dragon bear cat dog owl crow frog toad goat goose horse mouse rat rabbit badger otter
  snake spider lion tiger monkey pig cow sheep duck chicken bird eagle elephant unicorn monster
  donkey penguin walrus squirrel hedgehog turtle whale shark octopus bee beast bat
  """

pub const foods = """
  cake pie apple pear plum onion egg turnip sandwich sausage biscuit cookie banana orange carrot
  mushroom pudding pancake potato pickle lemon muffin peach bean berry pizza
  """

pub const objects = """
  key crown ring sword mirror lantern map book letter hat coin rose flower feather bell drum fiddle
  spoon teapot umbrella ladder rope candle clock cloak boot shoe sock axe spear dagger knife hammer
  wand shield bow arrow box chest bag basket bottle cup bucket stone rock stick bone jewel diamond
  pearl necklace potion broom pillow blanket gift present ball doll trumpet harp coat dress gun
  phone chair table bed boat car cart throne shovel net note picture statue
  """

// These are some of the nouns above, which have a part to play in plots.
pub const monsters = "dragon wolf troll ogre giant goblin"
pub const weapons = "sword axe spear dagger hammer"
pub const treasures = "crown mirror ring harp lantern teapot fiddle"

// These and the relatives are ineligible for weddings. Each is a person, but being here doesn't
// list a noun, so a goat can still be named Kid.
pub const children = """
  baby child children boy girl kid toddler infant newborn tot lad lass youngster teen teenager
  schoolboy schoolgirl schoolchild schoolchildren
  """

pub const relatives = "father mother brother sister son daughter uncle aunt grandfather grandmother"

// These are things that need no article.
pub const stuff = """
  gold silver money treasure bread cheese soup honey tea wine milk water coffee food fish meat jam
  chocolate butter salt beer poison dinner breakfast lunch supper
  """

pub const places = """
  forest castle cave tower garden kitchen market village harbor swamp mill library cellar meadow
  river lake sea ocean mountain hill island bridge well house hut cottage palace dungeon church inn
  tavern barn field woods desert beach city town shop school park ship tree pond valley kingdom room
  hall attic moon farm bakery graveyard jungle prison store zoo orchard
  """

// These are plurals, though they don't end in s.
pub const odd_plurals = "men women people children mice geese"

pub const times = "day night morning afternoon evening time moment year week hour winter summer"

// These can be spoken of, but the story doesn't keep track of them.
pub const notions = """
  end idea secret song story tale joke
  voice eye heart hair face nose mouth foot feet leg arm tail tooth teeth wing sun sky star cloud
  wind storm snow fire smoke light shadow door window wall floor roof gate ground road path way air
  noise sound name word truth question answer nap spell life world top edge side middle corner war
  party wedding feast adventure journey problem mistake tear grass mud
  """

// These are notions that need no article.
pub const abstractions = """
  nothing something everything anything nobody someone somebody everyone everybody anyone love fear
  joy anger sorrow silence magic music luck trouble help revenge peace darkness midnight dawn noon
  home
  """

// Of those, the first lot can be characters but never take "the", and the second lot can't be.
pub const somebodies = "someone somebody anyone something anything everything"
pub const crowds = "everyone everybody"

pub const adjectives = """
  old young big small little tiny huge tall short long great good bad evil wicked kind brave clever
  sly wise foolish silly happy sad angry hungry thirsty tired sleepy lonely lovely friendly ugly
  beautiful pretty handsome rich poor strange odd dark bright cold hot warm wet dry deep quiet loud
  red blue green yellow black white brown gray grey purple pink orange golden silver wooden shiny
  rusty dusty magic secret ancient enormous invisible new last first second next other own same fat
  thin heavy sweet sour bitter soft sharp quick slow strong weak proud shy jealous greedy grumpy
  afraid alone asleep awake alive lost hidden stolen frozen forgotten empty full free safe sick mad
  nice fine ready sorry glad gentle fierce wild royal elegant awful excellent best worst favorite
  smelly jolly holy gone late curious suspicious famous
  """

// These are adjectives too, and whoever was one of them is gone for good.
pub const fates = "dead killed slain murdered eaten devoured destroyed broken smashed"

pub const intensifiers = "very quite rather too so really terribly extremely almost"

// Any other word that ends in -ly is taken for an adverb too, unless it's a name like Emily.
pub const adverbs = """
  then suddenly soon later now again also just still always often sometimes once twice finally
  meanwhile however instead anyway yesterday today tomorrow tonight forever together alone too
  first next afterward afterwards already even only perhaps maybe somehow somewhere everywhere here
  fast hard well aloud alas yes thus ever sadly slyly oddly shyly slowly quickly quietly loudly
  happily angrily gently boldly secretly nervously gleefully carefully eventually immediately
  """

// These are spelled as Emily and Sally are, but aren't names.
pub const namelike_adverbs = "daily drily gaily icily dully fully"

pub const particles =
  "up down out off back away around over on in along home inside outside past there"

pub const negations = "not never almost nearly"
pub const new_determiners = "a an another"

pub const determiners = """
  the this that his her its their some every each no one
  """

pub const plural_determiners = "these those two three four five six seven ten many several"

pub const subject_pronouns = "he she it they"
pub const object_pronouns = "him her it them himself herself itself"
pub const toward = "to into toward towards onto through across over up down in inside for after"
pub const within = "in at inside into on under near beside behind by beneath down"

pub const prepositions = """
  for about like of without after before to from against around above below between during until
  over through across past upon outside toward towards as
  """

pub const opening_prepositions = "upon after before during despite without"
pub const conjunctions = "and but so then yet"
pub const subordinators = "because while when until after before as although since where"

// These are English, but outside the grammar, so they mustn't be taken for new nouns or names.
pub const unsupported = """
  i me my we us our you your is are am has does will can shall may been if or nor what whom whose why
  how than whether unless all both more most much any such it's i'm don't can't won't wasn't
  """
