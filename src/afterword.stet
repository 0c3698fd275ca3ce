// Shows, once the story is over, what the partner had been trying to say at each turn, and what
// became of the player's offers.
import ./dialog
import ./game { Game }
import ./offers { Offer }
import ./stage { Stage }
import ./story { Story }

pub fn lines(session: Game) -> List<Text> {
  tale = session.tale
  if tale.words.is_empty() { return ["", "No story today."] }

  var shown: List<Text> = ["", "OUR STORY", ""]
  shown += dialog.wrap(tale.text())
  shown += [
    "",
    "WHAT I WAS TRYING TO SAY",
    "",
    "My word is in brackets. The rest is where I was going.",
  ]

  var turn = 0, has_planned = false
  for note in session.diary {
    match note.thought {
      :hoped(hope, origin) => {
        shown.push("")
        match origin {
          :fresh => {}
          :resumed => shown.push("Back to my own idea.")
          :offered(idea) => shown.push("You offered: {idea.narrate(session.stage())}.")
        }

        shown.push("I wanted a story in which {hope}.")
        has_planned = false
      }
      :planned(steps) => {
        plan = if steps.is_empty() { "nothing more to arrange" } else { steps.join(", then ") }
        shown.push("  {if has_planned { "New plan" } else { "Plan" }}: {plan}.")
        has_planned = true
      }
      :meant(ending) => {
        turn += 1
        shown.push("{"{turn}".pad_start(6)}. {intention(tale, note.position, ending)}")
      }
      :fulfilled => shown.push("  It came true!")
      :set_aside => shown.push("  I set that aside for your offer.")
      :gave_up(reason) => shown.push("  I had to give that up: {reason}.")
      :foresaw_loss(reason) =>
        shown.push("  I gave that up, as I saw the sentence heading here: {reason}.")
    }
  }

  shown += ["  We stopped before it happened.", "", "YOUR OFFERS", ""]
  made = session.improviser.offers.all
  if made.is_empty() { shown.push("  None this time.") }
  shown + made.map(offer => "  {account_of(offer, session.stage())}")
}

pub fn account_of(offer: Offer, scene: Stage) -> Text {
  fate = match offer.fate {
    :open => "still open"
    :paid_off(sentence) => "paid off in sentence {sentence}"
    :lost(obstacle) => "lost, as {scene.explain(obstacle)}"
  }

  "Sentence {offer.sentence}, {offer.idea.narrate(scene)}: {fate}."
}

// The partner's word is the one at `position`, and the ending begins with it.
fn intention(tale: Story, position: Size, ending: [Text]) -> Text {
  var text = if tale.is_sentence_start(position) { "" } else { "{tale.sentence_up_to(position)} " }
  text.add("[{tale.words[position]}]")
  for word in ending[1..] { text.add(" {word}") }
  "{text}."
}
