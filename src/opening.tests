import ./lexicon

test "everyone on the opening stage can be spoken of" (seed: u32) {
  var rng = random.new(seed)
  scene = set_scene(edit rng)
  expect scene.world.size() == 9
  for id in 0..9 {
    member = scene.member(id)
    noun = member.noun else panic("no noun")
    expect scene.find(noun) == id and lexicon.look_up(noun).noun?.kind == scene.world.kind(id)
    if member.name is some(name) {
      expect scene.find(name.text) == id and not lexicon.look_up(name.text).is_listed()
    }
  }
}
