// These tests run the real main on a simulated machine.
import server/scenarios { becomes_true, run_command, start_command }

fn with_tool(scene: fn()) { scenarios.run(main, autostart: false, scene) }

test "each word is answered before the next is typed" with scenarios {
  with_tool(() => {
    process = start_command("--seed 1")
    expect becomes_true(1s, () => process.stdout().contains("You begin."))
    process.type_text("Once\n")
    expect becomes_true(1s, () => process.stdout().ends_with("Me: upon         | Once upon\n"))
    process.type_text("/end\n")
    expect process.wait_for_exit(1s) == 0
  })
}

test "a line that's refused costs no turn" with scenarios {
  with_tool(() => {
    output = run_command("--seed 1", input: "two words\nwent\n.\nthe.\nOnce\n").stdout
    expect output.contains("""
      One word, please, made of letters. /help says more.
      I can't follow "went" there. Try a name, or "the" or "a".
      There's no sentence to end. Begin one.
      The sentence can't end at "the". Try it without the mark.
      Me: upon         | Once upon
      """)
  })
}

test "the player may end a sentence at the partner's word, but only a whole one" with scenarios {
  with_tool(() => {
    output = run_command("--seed 11", input: "Rufus\n.\nto\n.\n").stdout
    expect output.contains("| Rufus went.\nStill your turn.\n")
    expect run_command("--seed 11", input: "Then\n.\n").stdout
      .contains("isn't whole yet. Try a verb")
  })
}

test "a wrong option is reported" with scenarios {
  with_tool(() => { expect run_command("--seed x").exit_code == 2 })
}
