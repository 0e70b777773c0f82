fn chunk(x: Int) -> Chunk { Chunk { x, y: 0 } }

test "a call is answered once, and a second one for the same chunk is refused" {
  var game = Game.new()
  game.request(Call { chunk: chunk(1) }, none)
  game.request(Call { chunk: chunk(1) }, none)
  game.close(chunk(1), :failed)
  game.close(chunk(1), :failed)
  expect game.take_answers().map(answer => answer.outcome) == [:already_open, :failed]
  expect game.calls == [] and game.answers == []
}

test "calls over the limit are refused until there's room" {
  var game = Game.new()
  for x in 0..=max_open_calls { game.request(Call { chunk: chunk(x) }, none) }
  expect game.take_answers() == [Answer { chunk: chunk(max_open_calls), outcome: :too_many_calls }]

  game.close(chunk(0), :failed)
  game.request(Call { chunk: chunk(-1) }, none)
  expect game.is_waiting_for(chunk(-1))
}

test "calls are in order of priority, and then of when they got it" {
  var game = Game.new()
  for x, priority in [0, 5, 0, -1, 5] { game.request(Call { chunk: chunk(x), priority }, none) }
  expect game.calls.map(call => call.chunk.x) == [1, 4, 0, 2, 3]

  game.reprioritize(Call { chunk: chunk(3), priority: 5 })
  game.reprioritize(Call { chunk: chunk(1), priority: Int.min_value() })
  game.reprioritize(Call { chunk: chunk(9), priority: 9 })
  expect game.calls.map(call => call.chunk.x) == [4, 3, 0, 2, 1]
}

test "a call that's given the priority it already has keeps its place" {
  var game = Game.new()
  for x in 0..3 { game.request(Call { chunk: chunk(x), priority: 1 }, none) }
  game.reprioritize(Call { chunk: chunk(0), priority: 1 })
  expect game.calls.map(call => call.chunk.x) == [0, 1, 2]
}
