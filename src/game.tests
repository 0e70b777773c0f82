import ./stand_ins { any_piece }

fn chunk(x: Int) -> Chunk { Chunk { x, y: 0 } }

test "a call is answered once, and a second one for the same chunk is refused" {
  var game = Game.new()
  game.request(Call { chunk: chunk(1) }, none)
  game.request(Call { chunk: chunk(1) }, none)
  game.settle_call(chunk(1), :failed)
  game.settle_call(chunk(1), :failed)
  expect game.take_answers().map(answer => answer.outcome) == [:already_open, :failed]
  expect game.calls == [] and game.answers == []
}

test "calls over the limit are refused until there's room" {
  var game = Game.new()
  for x in 0..=max_open_calls { game.request(Call { chunk: chunk(x) }, none) }
  expect game.take_answers() == [Answer { chunk: chunk(max_open_calls), outcome: :too_many_calls }]

  game.settle_call(chunk(0), :failed)
  game.request(Call { chunk: chunk(-1) }, none)
  expect game.has_unbuilt_call(chunk(-1))
}

test "calls are in order of priority, and then of when they got it" {
  var game = Game.new()
  for x, priority in [0, 5, 0, -1, 5] { game.request(Call { chunk: chunk(x), priority }, none) }
  expect game.calls.map(call => call.chunk.x) == [1, 4, 0, 2, 3]

  game.reprioritize(Call { chunk: chunk(3), priority: 5 })
  game.reprioritize(Call { chunk: chunk(1), priority: Int.min_value() })
  game.reprioritize(Call { chunk: chunk(9), priority: 9 })
  expect game.calls.map(call => call.chunk.x) == [4, 3, 0, 2, 1]
}

test "a call that's given the priority it already has keeps its place" {
  var game = Game.new()
  for x in 0..3 { game.request(Call { chunk: chunk(x), priority: 1 }, none) }
  game.reprioritize(Call { chunk: chunk(0), priority: 1 })
  expect game.calls.map(call => call.chunk.x) == [0, 1, 2]
}

fn Game.ask_for_built(edit self, x: Int, priority: Int) {
  @request(Call { chunk: chunk(x), priority }, any_piece())
}

fn Game.answered(edit self) -> List<Int> { @take_answers().map(answer => answer.chunk.x) }

test "built chunks are held back until a more urgent call is answered, however that ends" {
  var game = Game.new()
  game.request(Call { chunk: chunk(0), priority: 5 }, none)
  for x, priority in [1, 4, 1] { game.ask_for_built(1 + x, priority) }
  game.ask_for_built(4, priority: 6)
  expect game.answered() == [4] and not game.has_answers()

  if each(false, true) {
    game.cancel(chunk(0))
  } else {
    game.settle_call(chunk(0), each(BuildResult.built(any_piece()), :failed))
  }

  expect game.answered() == [0, 2, 1, 3]
}

test "a call that's held back is still open, and needs no work" {
  var game = Game.new()
  game.request(Call { chunk: chunk(0), priority: 5 }, none)
  for x in 1..=3 { game.ask_for_built(x, priority: 0) }
  expect game.unbuilt_call_count() == 1

  game.ask_for_built(1, priority: 0)
  game.cancel(chunk(2))
  expect game.take_answers().map(answer => answer.outcome) == [:already_open, :canceled]

  game.reprioritize(Call { chunk: chunk(3), priority: 6 })
  expect game.most_urgent() == chunk(0)
  expect game.has_answers() and game.answered() == [3]
}

test "calls that are held back count towards the limit, which a more urgent built chunk ignores" {
  var game = Game.new()
  game.request(Call { chunk: chunk(0), priority: 1 }, none)
  for x in 1..=max_open_calls { game.ask_for_built(x, priority: 0) }
  game.ask_for_built(-1, priority: 1)
  expect game.take_answers().map(answer => answer.outcome) is [:too_many_calls, :built(_)]
}

test "a built chunk passes an older call of its priority, unless the order is strict" {
  var game = Game.new()
  game.request(Call { chunk: chunk(0) }, none)
  game.ask_for_built(1, priority: 0)
  game.begin_strict_order()
  game.ask_for_built(2, priority: 0)
  expect game.answered() == [1]

  game.settle_call(chunk(0), :built(any_piece()))
  expect game.answered() == [0, 2]

  game.request(Call { chunk: chunk(3) }, none)
  game.ask_for_built(4, priority: 0)
  expect game.answered() == [4]
}
