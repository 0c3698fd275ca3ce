// A proof that the hope stays secret. Nothing calls this.
import ./dialog { Input }
import ./game { Game }

// Takes two games that have the same story so far, but any hopes, plans, diaries and luck. They
// greet the player alike. Unless a line adds to the story in one of them, they answer it alike too,
// which covers refusals, suggestions, /hint, /world, /story and /help.
pub fn keeps_secret(take one: Game, take other: Game, input: Input) -> ProofOnly<Bool>
    fails nothing {
  claim result

  spec is_same_story = identical(one.tale, other.tale)
    and identical(one.improviser.sentence, other.improviser.sentence)
  count = one.tale.words.size
  ends_sentence = input is :stop(_) and one.improviser.sentence.can_finish_with([])
  is_same_greeting = dialog.greeting(one) == dialog.greeting(other)
  is_same_answer = dialog.answer(edit one, input) == dialog.answer(edit other, input)
  has_moved_on = ends_sentence or one.tale.words.size > count or other.tale.words.size > count
  proof_only(not is_same_story or (is_same_greeting and (has_moved_on or is_same_answer)))
}
