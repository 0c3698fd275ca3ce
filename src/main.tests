// These tests run the real main on a simulated machine.
import server/scenarios { becomes_true, run_command, start_command }

fn with_tool(scene: fn()) { scenarios.run(main, autostart: false, scene) }

test "each word is answered before the next is typed" with scenarios {
  with_tool(() => {
    process = start_command("--seed 1")
    expect becomes_true(1s, () => process.stdout().contains("You begin."))
    process.type_text("Once\n")
    expect becomes_true(1s, () => process.stdout().ends_with("Me: upon         | Once upon\n"))
    process.type_text("/end\n")
    expect process.wait_for_exit(1s) == 0
  })
}

test "a line that's refused costs no turn" with scenarios {
  with_tool(() => {
    output = run_command("--seed 1", input: "two words\nwent\n.\nthe.\nOnce\n").stdout
    expect output.contains("""
      One word, please, made of letters. /help says more.
      I can't follow "went" there. Try a name, or "the" or "a".
      There's no sentence to end. Begin one.
      The sentence can't end at "the". Try it without the mark.
      Me: upon         | Once upon
      """)
  })
}

test "the player may end a sentence at the partner's word, but only a whole one" with scenarios {
  with_tool(() => {
    output = run_command("--seed 11", input: "Rufus\n.\nto\n.\n").stdout
    expect output.contains("| Rufus went.\nStill your turn.\n")
    expect run_command("--seed 11", input: "Then\n.\n").stdout
      .contains("isn't whole yet. Try a verb")
  })
}

test "/QUIT ends the game as /end does, and no later line is played" with scenarios {
  with_tool(() => {
    quit = run_command("--seed 11", input: "/story\n/QUIT\nThen\n")
    expect quit.stdout.contains("You begin.\nNothing yet.\n\nNo story today.\n")
    expect quit == run_command("--seed 11", input: "/story\n/end\n")
  })
}

test "a verb that isn't in the past tense is refused, with advice" with scenarios {
  with_tool(() => {
    expect run_command("--seed 11", input: "Then\ngo\nruns\nwent\n/story\n").stdout.contains("""
      Me: Rufus        | Then Rufus
      We're telling this in the past tense.
      I can't follow "runs" there. Try a verb in the past tense, such as "went" or "stole".
      Me: to           | Then Rufus went to
        Then Rufus went to ...
      """)
  })
}

test "/story shows the marks that were typed" with scenarios {
  with_tool(() => {
    expect run_command("--seed 11", input: "Then,\nlaughed!\n/story\n").stdout
      .contains("| The\n  Then, Rufus laughed! The ...\n")
  })
}

test "a full stop is refused if it would make the sentence impossible" with scenarios {
  with_tool(() => {
    expect run_command("--seed 11", input: "a\nkilled\nring.\nit\n.\n").stdout
      .contains("| Then it went\nIt can't end there: the ring is gone for good.\n")
  })
}

test "the partner has a potion in mind for whoever drank or gulped" with scenarios {
  verb = each("drank", "gulped")
  with_tool(() => {
    expect run_command("--seed 11", input: "Then\n{verb}\n/end\n").stdout
      .contains(" 2. Then Rufus {verb} [a] potion.\n")
  })
}

test "a wrong option is reported" with scenarios {
  with_tool(() => { expect run_command("--seed x").exit_code == 2 })
}

test "the README's game" with scenarios {
  with_tool(() => {
    input = "Then\nwent\nthe\nThe\nswallowed\n/hint\nring.\n/end\n"
    played = run_command("--seed 11", input)
    expect played.exit_code == 0 and played.stderr == ""
    expect played.stdout.contains("""
      Me: Rufus        | Then Rufus
      Me: to           | Then Rufus went to
      Me: garden       | Then Rufus went to the garden.
                       |   (Now Rufus is at the garden.)
      Me: goblin       | The goblin
      Me: a            | The goblin swallowed a
      You could say "mushroom", "ring" or "pickle".
                       | The goblin swallowed a ring.
                       |   (Now the ring is gone for good.)
      Me: Suddenly     | Suddenly
      """)
    expect played.stdout.contains("""
      I wanted a story in which Rufus smashed the ring.
        Plan: Rufus went to the garden, then Rufus took the ring.
           1. Then [Rufus] marched to the garden.
           2. Then Rufus went [to] the garden.
           3. Then Rufus went to the [garden].
        New plan: Rufus took the ring.
           4. The [goblin] offered the ring to the wizard.
           5. The goblin swallowed [a] little onion.
        I had to give that up: the ring is gone for good.
      """)
  })
}

test "the README's offer" with scenarios {
  with_tool(() => {
    output = run_command("--seed 11", input: "Then\nwanted\nmarry\nThen\nmarried\n/end\n").stdout
    expect output.contains("""
      Me: Rufus        | Then Rufus
      Me: to           | Then Rufus wanted to
      Me: Ivy          | Then Rufus wanted to marry Ivy.
      Me: Ivy          | Then Ivy
      Me: Rufus        | Then Ivy married Rufus.
                       |   (So first Ivy went to the cave.)
                       |   (Now Rufus is at the cave, married to Ivy, and Ivy is at the cave, married to Rufus.)
      That's just what I was hoping for! Type /end to stop here, or go on: I have a new idea.
      """)
    expect output.contains(
      "YOUR OFFERS\n\n  Sentence 1, Rufus married Ivy: paid off in sentence 2.\n"
    )
  })
}

test "the partner doesn't make the dead goblin dance" with scenarios {
  with_tool(() => {
    output = run_command("--seed 11", input: "Then\nkilled\ngoblin.\nit\n").stdout
    expect ["was", "rained", "snowed"].any(verb => output.contains("| Suddenly it {verb}"))
  })
}

test "no journey is reported for a look at the moon" with scenarios {
  with_tool(() => {
    output = run_command("--seed 11", input: "Then\nlooked\nat\nmoon.\n").stdout
    expect output.contains("| Then Rufus looked quietly at a moon.\nMe: ")
  })
}

test "Alice isn't carried off when she's seized" with scenarios {
  with_tool(() => {
    output = run_command("--seed 6", input: "Otto\nAlice.\n").stdout
    expect output.contains("| Otto seized Alice.\n                 |   (Now Alice is at the ")
  })
}

test "neither \"the everyone\" nor \"the someone\" is printed" with scenarios {
  with_tool(() => {
    expect run_command("--seed 4", input: "Everyone\nwent\n").stdout
      .contains("That can't be: you'd have to say who is meant by \"everyone\". Try another word.")

    output = run_command("--seed 4", input: "Someone\nstole\nteapot.\n/world\n").stdout
    expect output.contains("(Now someone has the teapot, and someone is at the tavern.)")
    expect output.contains("\n  Someone has the teapot.\n")
  })
}

test "only the player may end a sentence at an unknown verb" with scenarios {
  with_tool(() => {
    expect run_command("--seed 11", input: "Then\nstabbed\n").stdout
      .contains("| Then Rufus stabbed ")
    expect run_command("--seed 11", input: "Then\nstabbed.\n").stdout
      .contains("| Then Rufus stabbed.\nMe: ")
  })
}

test "the afterword ends with the offers" with scenarios {
  with_tool(() => {
    expect run_command("--seed 11", input: "Then\nwanted\nmarry\n").stdout
      .contains("\nYOUR OFFERS\n\n  Sentence 1, Rufus married Ivy: still open.\n\nFor this opening")
    expect run_command("--seed 11", input: "Then\nwanted\n").stdout
      .contains("\nYOUR OFFERS\n\n  None this time.\n\nFor this opening")
  })
}

test "a wish is taken up without a word, and only the afterword says so" with scenarios {
  with_tool(() => {
    input = "Then\nwanted\nmarry\n/world\nRufus\nto\ncastle\nmarried\n"
    output = run_command("--seed 11", input).stdout
    start = output.cut_text("up to.\n\n").1 else panic("no greeting")
    world = start.cut_text("\n\n").0
    expect output.contains("| Then Rufus wanted to marry Ivy.\n{world}\nMe: went ")
    expect output.contains("married to Rufus.)\nThat's just what I was hoping for!")
    expect output.contains("""
           3. Then Rufus wanted to marry [Ivy].
        I set that aside for your offer.

      You offered: Rufus married Ivy.
      I wanted a story in which Rufus married Ivy.
      """)
    expect output.contains("""
        It came true!

      Back to my own idea.
      I wanted a story in which Rufus smashed the ring.
        We stopped before it happened.

      YOUR OFFERS

        Sentence 1, Rufus married Ivy: paid off in sentence 2.
      """)
  })
}

test "the README's game is the same with a hint before each line" with scenarios {
  with_tool(() => {
    typed = "Then went the The swallowed ring. /end".words().list()
    plain = run_command("--seed 11", input: typed.map(line => "{line}\n").join(""))
    hinted = run_command("--seed 11", input: typed.map(line => "/hint\n{line}\n").join(""))
    expect hinted.exit_code == 0 and hinted.stderr == ""
    lines = hinted.stdout.lines()
    expect lines.count(line => line.starts_with("You could say ")) == typed.size
    expect plain.stdout.lines() == lines.filter(line => {
      not line.starts_with("You could say ") and line != "Or end the sentence with a full stop."
    })
  })
}
