// What each verb is taken to mean. The past tenses are written out here, so that a verb which is
// added, moved or misspelled in the vocabulary is noticed.
import ./lexicon
import ./plain_search
import ./sample { draft_of, verdict_on, wishes_in }
import ./steering
import ./world { Kind }

// On the small stage, the sentence makes just these changes, with any of the verbs for VERB.
data Sense { sentence: Str, changes: Str, pasts: Str }

fn sense(action: Action) -> Sense {
  match action {
    :travel => Sense {
      sentence: "Rufus VERB to the cave",
      changes: "Rufus is at the cave",
      pasts: """
        went ran walked hurried flew rode sneaked crept swam crawled returned marched wandered came
        sailed rushed jumped fell traveled moved raced dashed strolled stumbled leapt skipped hopped
        drove tiptoed headed galloped slipped stepped dived rolled
        """,
    }
    :reach => Sense {
      sentence: "Rufus VERB the dragon",
      changes: "Rufus is at the cave",
      pasts: "entered reached visited approached climbed explored crossed searched invaded",
    }
    :pursue => Sense {
      sentence: "Rufus VERB the dragon",
      changes: "Rufus is at the cave",
      pasts: "followed joined chased",
    }
    :leave => Sense {
      sentence: "Rufus VERB the forest",
      changes: "Rufus is on the road",
      pasts: "left fled escaped departed abandoned exited quit",
    }
    :grab => Sense {
      sentence: "Rufus VERB the key",
      changes: "Rufus has the key",
      pasts: """
        took stole grabbed snatched found seized caught bought won got had held picked wore fetched
        made baked cooked built carried lifted dragged discovered borrowed kept pocketed collected
        drew pulled led received owned
        """,
    }
    :carry => Sense {
      sentence: "Rufus VERB the key to the cave",
      changes: "Rufus is at the cave; Rufus has the key",
      pasts: "took carried dragged led pulled fetched",
    }
    :give => Sense {
      sentence: "Mab VERB the cake to the dragon",
      changes: "Mab is at the cave; the dragon has the cake",
      pasts: "gave handed offered sold lent brought sent passed returned fed",
    }
    :drop => Sense {
      sentence: "Mab VERB the cake in the cave",
      changes: "Mab is at the cave; the cake is at the cave",
      pasts: "dropped hid lost buried put threw tossed placed flung planted",
    }
    :eat => Sense {
      sentence: "Mab VERB the cake",
      changes: "the cake is gone for good",
      pasts: "ate devoured swallowed gobbled drank munched gulped",
    }
    :slay => Sense {
      sentence: "Rufus VERB the dragon",
      changes: "Rufus is at the cave; the dragon is gone for good",
      pasts: "slew killed murdered poisoned beheaded vanquished strangled drowned",
    }
    :wreck => Sense {
      sentence: "Rufus VERB the key",
      changes: "the key is gone for good",
      pasts: "smashed broke burned destroyed melted crushed shattered wrecked tore ruined demolished",
    }
    :perish => Sense {
      sentence: "Mab VERB",
      changes: "Mab is gone for good; the cake is at the castle",
      pasts: "died perished drowned exploded melted crumbled shattered vanished disappeared",
    }
    :collapse => Sense {
      sentence: "Mab and the key VERB",
      changes: "the key is gone for good",
      pasts: "broke collapsed",
    }
    :marry => Sense {
      sentence: "Rufus VERB Mab",
      changes: "Rufus is at the castle, married to Mab; Mab is at the castle, married to Rufus",
      pasts: "married wed",
    }
    :greet => Sense {
      sentence: "Rufus VERB Mab",
      changes: "Rufus is at the castle",
      pasts: """
        greeted kissed hugged tickled met fought bit hit thanked teased insulted pushed kicked
        attacked scolded comforted helped woke saw watched tricked frightened rescued saved punched
        poked warned slapped embraced challenged blessed pinched scared defeated asked told taught
        surprised
        """,
    }
    :handle => Sense {
      sentence: "Rufus VERB the cake",
      changes: "Rufus is at the castle",
      pasts: """
        polished opened closed touched sniffed licked inspected examined shook read painted cleaned
        washed rubbed tasted used played rang locked unlocked admired noticed spotted guarded fixed
        mended cut rode smelled wrote showed
        """,
    }
    :ponder => Sense {
      sentence: "Rufus VERB the cake",
      changes: "",
      pasts: """
        loved hated missed remembered mourned feared wanted needed sought liked forgot envied trusted
        forgave cursed called heard imagined adored blamed ignored began started
        """,
    }
    :intend => Sense {
      sentence: "Rufus VERB to eat the cake",
      changes: "",
      pasts: """
        wanted decided tried refused agreed planned longed pretended hoped promised wished began
        started needed forgot loved liked
        """,
    }
    :emote => Sense {
      sentence: "Rufus VERB in the cave",
      changes: "Rufus is at the cave",
      pasts: """
        laughed sang danced sneezed wept cried smiled sighed slept waited yawned snored screamed
        giggled whistled frowned trembled glowed shone sat stood lay lived stayed looked stared
        listened waved bowed blushed fainted howled roared growled grinned nodded shrugged stopped
        turned talked spoke appeared arrived rested worked woke hid played opened closed rose rang
        burped hiccuped rattled sparkled prayed begged shook fought kissed spun knelt rained snowed
        panicked gasped hummed
        """,
    }
    :say => Sense {
      sentence: "Mab VERB that Rufus took the key and ate it",
      changes: "",
      pasts: """
        said thought knew whispered shouted realized believed hoped dreamed promised wished wondered
        swore muttered announced explained replied understood
        """,
    }
    :be => Sense {
      sentence: "Rufus VERB happy in the cave",
      changes: "Rufus is at the cave",
      pasts: "was were became seemed felt looked grew remained got",
    }
    :might => Sense {
      sentence: "Mab VERB laugh",
      changes: "",
      pasts: "could would might must should did couldn't wouldn't didn't",
    }
  }
}

test "every verb means what it says, and nothing if it's denied" {
  Sense { sentence, changes, pasts } = sense(each(Action.all))
  for verb in pasts.words() {
    expect (verb, verdict_on(sentence.replace("VERB", verb))) == (verb, changes)
    expect (verb, verdict_on(sentence.replace("VERB", "never {verb}"))) == (verb, "")
  }
}

test "every verb of the vocabulary is listed here" {
  action = each(Action.all)
  pasts = sense(action).pasts.words().list()
  expect pasts.size == verbs(action).words().count()
  for past in pasts {
    expect lexicon.look_up(past).verbs.has(lexicon.Verb { action, tense: :past })
  }
}

test "a verb's stem means the same after \"did\", and nothing after the other helping verbs" {
  action = each(Action.all.filter(action => action != :might))
  Sense { sentence, changes, .. } = sense(action)
  for forms in verbs(action).words() {
    (stem, _) = forms.cut(':')
    for helper in sense(:might).pasts.words() {
      verb = "{helper} {stem}"
      expect (verb, verdict_on(sentence.replace("VERB", verb)))
        == (verb, if helper == "did" { changes } else { "" })
    }
  }
}

test "whoever was dead is gone, but not whoever only seemed so" {
  fate = each(fates.words().list() + ["poisoned", "burned", "swallowed"])
  expect verdict_on("Rufus was {fate}") == "Rufus is gone for good"
  doubt = each("was not", "was almost", "was nearly", "seemed", "looked", "felt", "did look")
  expect verdict_on("Rufus {doubt} {fate}") == ""
}

// These are listed by what they're done to in English, and not by their place in the vocabulary.
test "a new word is what its verb is usually done to, but a name is never a thing" {
  (kind, pasts) = each(
    (Kind.person, "followed joined chased kissed met fought rescued killed married envied"),
    (Kind.thing, "took found polished opened dropped ate smashed wanted"),
    (Kind.place, "entered reached climbed explored crossed invaded left"),
  )

  object = each("the zorb", "the Zorb", "zorb", "Zorb")
  expected = if object == "Zorb" and kind == :thing { Kind.person } else { kind }
  for verb in pasts.words() {
    scene = draft_of("Rufus {verb} {object}").close().outcome.stage
    expect (verb, scene.find("zorb").map(id => scene.world.kind(id))) == (verb, expected)
  }
}

test "a new name is a person or a place, after any verb and in any role" {
  set_time_limit(120s)
  (ending, role_kind) = each(
    ("Zorb", Kind.person),
    ("poor Zorb", Kind.person),
    ("Mab Zorb", Kind.person),
    ("Zorb to Mab", Kind.person),
    ("with Zorb", Kind.person),
    ("the key with Zorb", Kind.person),
    ("the key and Zorb", Kind.person),
    ("about Zorb", Kind.person),
    ("at Zorb", Kind.place),
  )

  var possible_count = 0
  for action in Action.all.filter(action => action is not (:say | :be)) {
    for verb in sense(action).pasts.words() {
      story = "Rufus {verb} {ending}"
      scene = draft_of(story).close().outcome.stage catch _ { continue }

      // After these, a name can be just a description.
      if lexicon.look_up(verb).verbs.any(each => each.action is :say | :be) { continue }
      possible_count += 1
      id = scene.find("zorb") else panic("nobody is Zorb in: {story}")
      is_where = action is :reach | :leave
        and ending is "Zorb" | "poor Zorb" | "the key and Zorb" | "Zorb to Mab"
      expect (story, scene.world.kind(id)) == (story, if is_where { :place } else { role_kind })
    }
  }

  expect possible_count > 5
}

// Each sentence does away with what "it" would then mean.
const losses: List<(Text, Text)> = [
  ("Rufus slew a wolf", "the wolf"),
  ("Mab ate a pear", "the pear"),
  ("A barn collapsed", "the barn"),
]

test "what's gone does nothing as \"it\", whatever the verb and however it's put" {
  set_time_limit(120s)
  (loss, noun) = each(losses)
  action = each(Action.all.filter(action => action is not (:be | :might)))
  Sense { sentence, pasts, .. } = sense(action)
  rest = sentence.cut_text("VERB").1 else panic("no verb")
  for at, past in pasts.words().list() {
    if past is "rained" | "snowed" { continue }
    stem = verbs(action).words().list()[at].cut(':').0
    for verb in [
      "{past}",
      "never {past}",
      "could {stem}",
      "began to {stem}",
      "was {stem}ing",
      "was quick to {stem}",
      "was dark and then {past}",
      "rained and then {past}",
      "and Mab {past}",
    ] {
      story = "{loss}. It {verb}{rest}"
      expect (story, verdict_on(story)) == (story, "no: {noun} is gone for good")
    }

    // Nor can the verb be passed off as an adjective, or as the start of a name.
    if stem is "begin" | "start" | "look" | "get" { continue }
    for verb in ["{past}", "was {stem}ing"] {
      story = "{loss}. It {verb}"
      refusal = steering.refusal(draft_of(story), verb.words().last() else "")
      expect (story, refusal) == (story, :impossible("{noun} is gone for good"))
    }
  }
}

test "a verb that can begin a description lets \"it\" off only where it does" {
  (loss, noun) = each(losses)
  for deed in ["got the key", "felt the key", "grew a rose", "looked at Mab", "wanted to be cold"] {
    expect (deed, verdict_on("{loss}. It {deed}")) == (deed, "no: {noun} is gone for good")
  }

  descriptions = sense(:be).pasts.words().map(verb => "{verb} dark") + [
    "was a cold night",
    "was dark in the cave",
    "was not cold",
    "could be cold",
    "began to get dark",
    "was raining",
    "never snowed",
    "did rain",
    "started to snow",
    "was dark and then snowed",
  ]

  for text in descriptions {
    expect (text, verdict_on("{loss}. It {text}")) == (text, verdict_on(loss))
  }
}

test "the weather moves nobody, even if \"it\" could mean them" {
  expect verdict_on("The dragon laughed. It {each("rained", "was snowing")} in the castle") == ""
}

fn asking_who(crowd: Str) -> Text { "no: you'd have to say who is meant by \"{crowd}\"" }

test "everyone is never a character, and is refused wherever it would matter who" {
  set_time_limit(120s)
  crowd = each("everyone", "everybody")
  action = each(Action.all)
  Sense { sentence, pasts, .. } = sense(action)
  rest = sentence.cut_text("VERB").1 else panic("no verb")
  matters = action is :travel | :reach | :pursue | :leave | :grab | :carry | :give | :drop | :eat
    | :slay | :wreck | :perish | :marry
  for verb in pasts.words() {
    for subject in [crowd, "{crowd} laughed and", "Rufus loved {crowd} who"] {
      story = "{subject} {verb}{rest}"
      expect (story, verdict_on(story)) == (story, if matters { asking_who(crowd) } else { "" })
    }

    if matters {
      expect verdict_on("The dragon and {crowd} {verb}{rest}") == asking_who(crowd)
    }

    expect (verb, verdict_on("{crowd} never {verb}{rest}")) == (verb, "")
  }
}

test "nothing that matters is done to everyone, or with them" {
  crowd = each("everyone", "everybody")
  for sentence in [
    "Rufus slew X",
    "Rufus ate Mab and X",
    "Rufus burned X",
    "Rufus married X",
    "Mab gave X the cake",
    "Mab gave the cake to X",
    "Rufus led X to the cave",
    "Rufus brought X to the cave",
    "Rufus went to the cave with X",
    "Rufus vanished with X",
    "X and Mab married",
    "X went",
    "X ran away",
    "X jumped in the lake",
    "X was killed",
  ] {
    story = sentence.replace("X", crowd)
    expect (story, verdict_on(story)) == (story, asking_who(crowd))
  }

  expect steering.refusal(draft_of("{crowd} was dead"), "dead") is some(:impossible(_))
  for sentence in ["Rufus thanked X", "Rufus danced with X", "X jumped", "X ate", "X broke down"] {
    expect (sentence, verdict_on(sentence.replace("X", crowd))) == (sentence, "")
  }

  expect verdict_on("Mab died. {crowd} kissed Mab") == "no: Mab is gone for good"
  expect verdict_on("Rufus laughed. {crowd} kissed a frog") == "the frog is at the forest"
}

test "a word such as \"someone\" never gets \"the\", from the remarks or from the partner" {
  who = each("someone", "somebody", "anyone", "something", "anything", "everything")
  expect verdict_on("Rufus laughed. {who} took the key")
    == "{who} has the key; {who} is at the forest"

  for start in ["", "Then", "The", "A monk gave the key to", "A monk kissed the", "{who} the"] {
    sentence = draft_of("{who} ate Rufus and Mab and the dragon. {start}")
    proposed = plain_search.propose(sentence, start.words().last() else "")
    texts = proposed.map(words => "{start} {words.join(" ")}".lower_ascii())
    expect (start, texts.filter(text => text.contains("the {who}"))) == (start, [])
  }
}

const everyday_pasts = """
  meant let paid set spent chose shot cast struck stuck swung dug froze blew bent lit slid sank sprang
  laid shut split spat stung swept wound
  """

test "an irregular past does just what an unknown verb would" {
  set_time_limit(120s)
  for past in everyday_pasts.words().list() + irregular_pasts.words().list() {
    for sentence in [
      "Rufus VERB",
      "Rufus VERB the dragon",
      "The dragon VERB the cake",
      "Mab laughed and VERB it",
    ] {
      expect (past, verdict_on(sentence.replace("VERB", past))) == (past, "")
    }

    for sentence in ["Rufus VERB a monk in the cave", "Mab died. Mab VERB", "A wombat VERB Bob"] {
      expect (past, verdict_on(sentence.replace("VERB", past)))
        == (past, verdict_on(sentence.replace("VERB", "galumphed")))
    }
  }
}

test "an irregular past can be a noun, and then a verb again" {
  for past in everyday_pasts.words() {
    expect verdict_on("Rufus took a {past}. Rufus {past} the dragon") == "Rufus has the {past}"
  }

  expect verdict_on("Rufus met Bent. Rufus Bent") == "no: ungrammatical"
}

const wishing_verbs = "wanted wished longed hoped decided planned promised"

test "a new word can be a verb after a wishing verb's \"to\", and after no other" {
  denial = each("", "never")
  for past in sense(:intend).pasts.words() {
    for rest in [
      "tame the dragon",
      "quietly tame it",
      "bully Mab",
      "shoot the dragon in the cave",
    ] {
      story = "Rufus {denial} {past} to {rest}"
      expect (story, verdict_on(story) == "") == (story, wishing_verbs.words().has(past))
    }
  }

  expect verdict_on("Rufus wanted to juggle") == ""
  expect verdict_on("Rufus could tame the dragon") == "no: ungrammatical"
}

test "a name, or a noun that the story knows, isn't taken for such a verb" {
  expect verdict_on("Rufus promised to Bob") == "Bob is at the forest"
  expect verdict_on("Rufus met a wombat. Rufus wanted to wombat Mab") == "no: ungrammatical"
}

test "only the wishing verbs tell a wish" {
  for past in sense(:intend).pasts.words() {
    expected = if wishing_verbs.words().has(past) { "Rufus married Mab" } else { "" }
    expect (past, wishes_in("Rufus {past} to marry Mab")) == (past, expected)
  }
}

// Returns the wish that's told by putting "wanted to" before the verb of the action's sentence.
table wish_for(action: Action) -> Str {
  :travel => "Rufus went to the cave"
  :grab   => "Rufus took the key"
  :carry  => "Rufus went to the cave with the key"
  :give   => "Mab gave the cake to the dragon"
  :drop   => "Mab hid the cake at the cave"
  :eat    => "Mab ate the cake"
  :slay   => "Rufus slew the dragon"
  :wreck  => "Rufus smashed the key"
  :marry  => "Rufus married Mab"
  else    => ""
}

test "every verb can be wished for if the story keeps track of its deed, and no other can" {
  action = each(Action.all.filter(action => action != :might))
  for forms in verbs(action).words() {
    stem = forms.cut(':').0
    if stem == "want" { continue }
    story = sense(action).sentence.replace("VERB", "wanted to {stem}")
    expect (story, wishes_in(story), verdict_on(story)) == (story, wish_for(action), "")
  }
}

const verbs_with_objects: List<Action> = [
  :grab,
  :carry,
  :give,
  :drop,
  :eat,
  :slay,
  :wreck,
  :marry,
  :greet,
  :handle,
  :ponder,
]

test "what follows \"in\" or \"inside\" is only where a deed was done, whatever the verb" {
  set_time_limit(120s)
  action = each(verbs_with_objects)
  for verb in sense(action).pasts.words() {
    // These can also be said of the doer alone, who then doesn't survive.
    if sense(:perish).pasts.words().has(verb) { continue }
    plain = if sense(:travel).pasts.words().has(verb) { "ran" } else { "laughed" }
    for rest in [
      "in the cave",
      "inside the cave",
      "in an inn",
      "in Camelot",
      "in the cake",
      "inside a box",
      "inside the dragon",
    ] {
      story = "Rufus {verb} {rest}"
      expect (story, verdict_on(story)) == (story, verdict_on("Rufus {plain} {rest}"))
    }
  }

  for forms in verbs(action).words() {
    story = "Rufus wanted to {forms.cut(':').0} in the cave"
    is_journey = verbs(:travel).words().has(forms)
    expect (story, wishes_in(story))
      == (story, if is_journey { "Rufus went to the cave" } else { "" })
  }
}

// These are listed from English, and not from the vocabulary.
const where_words = """
  in inside into at on onto over under around along outside past near beside behind by beneath above
  below across through upon
  """

test "nothing is destroyed for being where someone ate, killed or wrecked" {
  set_time_limit(120s)
  for verb in sense(each(Action.eat, Action.slay, Action.wreck)).pasts.words() {
    for word in where_words.words() {
      if (verb, word) == ("munched", "on") { continue }
      for noun in ["castle", "key", "dragon"] {
        story = "Rufus {verb} {word} the {noun}"
        expect (story, verdict_on(story).contains("the {noun} is gone")) == (story, false)
      }
    }
  }

  expect verdict_on("Mab ate off the key") == ""
}

test "a particle that's part of the verb still leads to its object" {
  verb = each("ate up", "gulped down", "munched on", "killed off", "tore up", "burned away")
  expect verdict_on("Mab {verb} the cake") == "the cake is gone for good"
  expect verdict_on("Mab handed over the cake to Rufus").contains("Rufus has the cake")
}

test "a verb group has its whole words, and every word that begins with one of its starts" {
  expect VerbGroup.wanting.has("wanted") and not VerbGroup.wanting.has("wantoned")
  expect VerbGroup.wishing.has(each("hope", "hoped", "hoping", "hopeing"))
  expect not VerbGroup.looking.has(each("started", "starved", "overlooked", ""))
}
