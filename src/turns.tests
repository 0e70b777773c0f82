// Gives a game that many jobs, and then its most urgent chunk.
fn Turns.build_chunk(edit self, id: GameId, jobs: Size) {
  for _ in 0..jobs { @count_job(id, is_most_urgent: true) }
  @end_turn_at_chunk(id)
}

test "games that sit out together go to the back with the least served first" {
  var turns = Turns.new()
  (ann, bob, cat) = (GameId(0), GameId(1), GameId(2))
  for id in [ann, bob, cat] { turns.add(id) }
  turns.build_chunk(ann, jobs: 900)
  turns.build_chunk(bob, jobs: 700)
  expect turns.line == [cat, ann, bob]

  turns.build_chunk(cat, jobs: 10)
  expect turns.line == [cat, bob, ann]
}
