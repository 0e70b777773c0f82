// When a turn begins and ends, with no leader.
import ./geometry { Chunk }
import ./rig { Rig, far_away, jobs_for, origin }

test "games take turns, whatever their priorities" {
  var rig = Rig()
  (ann, bob) = (rig.join(), rig.join())
  for x in 1..=3 { rig.ask(ann, Chunk { x: 100 * x, y: 0 }, priority: 99) }
  rig.ask(bob, origin, priority: -99)
  _ = rig.run(2 * jobs_for(origin).size)
  expect rig.received(ann) == [far_away]
  expect rig.received(bob) == [origin]
}

test "a chunk that's built in another game's turn doesn't cost a game its own" {
  var rig = Rig()
  (ann, bob) = (rig.join(), rig.join())
  for id in [ann, bob] {
    for x in 1..=3 { rig.ask(id, Chunk { x: 100 * x, y: 0 }) }
  }

  rig.ask(bob, origin, priority: 1)
  _ = rig.run(2 * jobs_for(origin).size)
  expect rig.received(bob) == [origin, far_away]
}

test "a game can't keep its turn by canceling each call before it's done" {
  var rig = Rig()
  (ann, bob) = (rig.join(), rig.join())
  rig.ask(ann, far_away)
  rig.ask(bob, origin)
  for y in 1..=max_jobs_per_turn + jobs_for(origin).size {
    rig.ask(ann, Chunk { x: 0, y: 100 * y }, priority: 1)
    _ = rig.run(1)
    rig.withdraw(ann, Chunk { x: 0, y: 100 * y })
  }

  expect rig.received(bob) == [origin]
}

type TurnEnd = runs_out | cancels_all | leaves | falls_behind

test "each turn has 1,000 jobs, however the one before it ended" {
  var rig = Rig()
  [ann, bob, cat] = [0, 100, 200].map(y => rig.join_with_calls(y)) else panic("three games")
  expect rig.next_served(700) == List.filled(700, ann)
  match each(TurnEnd.all) {
    :runs_out => expect rig.next_served(300) == List.filled(300, ann)
    :cancels_all => for x in 0..3 { rig.withdraw(ann, Chunk { x: 100 * x, y: 0 }) }
    :leaves => rig.scheduler.leave(ann)
    :falls_behind => rig.scheduler.fall_behind(ann)
  }

  expect rig.next_served(1001) == List.filled(1000, bob) + [cat]
}

test "a game that leaves doesn't lengthen another's turn" {
  var rig = Rig()
  [ann, bob, cat] = [0, 100, 200].map(y => rig.join_with_calls(y)) else panic("three games")
  _ = rig.next_served(700)
  rig.scheduler.leave(cat)
  expect rig.next_served(301) == List.filled(300, ann) + [bob]
}

test "a game that catches up goes to the back of the line" {
  var rig = Rig()
  [ann, bob] = [0, 100].map(y => rig.join_with_calls(y)) else panic("two games")
  rig.scheduler.fall_behind(ann)
  rig.read_on(ann)
  expect rig.next_served(1001) == List.filled(1000, bob) + [ann]
}

test "a turn is long enough for a chunk" { expect 2 * jobs_for(origin).size <= max_jobs_per_turn }

test "spare workers serve the next game" {
  var rig = Rig(), served = List<GameId>()
  (ann, bob) = (rig.join(), rig.join())
  rig.ask(ann, origin)
  rig.ask(bob, far_away)
  while rig.scheduler.start_job() is some(assignment) { served.push(assignment.game) }

  land_count = jobs_for(origin).count(job => job.stage == :land)
  expect served == List.filled(land_count, ann) + List.filled(land_count, bob)
}

test "a view's turn ends with its nearest chunk" {
  var rig = Rig()
  (ann, bob) = (rig.join(), rig.join())
  rig.stand_at(ann, origin, radius: 4)
  rig.stand_at(bob, far_away, radius: 4)
  expect rig.run(860) == jobs_for(origin) + jobs_for(far_away)
}

// Sends a view, which may be none, and then one that has work to do.
fn pace(edit rig: Rig, id: GameId, via: Chunk?) {
  rig.stand_at(id, via)
  rig.stand_at(id, origin)
}

test "sending a view neither lengthens a game's turn nor costs it its place" {
  var rig = Rig(), served = List<GameId>()
  (ann, built) = (rig.join(), Chunk { x: -100, y: 0 })
  rig.ask(ann, built)
  _ = rig.run()

  via: Chunk? = each(origin, far_away, built, none)
  bob = rig.join_with_calls(100)
  rig.stand_at(ann, origin)
  cat = rig.join_with_calls(200)
  for _ in 0..3000 {
    pace(edit rig, ann, via)
    served.extend(rig.next_served(1))
  }

  expect served == [bob, ann, cat].flat_map(id => List.filled(1000, id))
}

test "a game with nothing left to build gives up its turn when that comes" {
  var rig = Rig()
  ann = rig.join()
  rig.stand_at(ann, origin)
  [bob, cat] = [100, 200].map(y => rig.join_with_calls(y)) else panic("two games")
  rig.stand_at(ann, none)
  expect rig.next_served(1001) == List.filled(1000, bob) + [cat]
}

// Gives a game that many jobs, and then its most urgent chunk.
fn Turns.build_chunk(edit self, id: GameId, jobs: Size) {
  for _ in 0..jobs { @count_job(id, is_most_urgent: true) }
  @end_turn_at_chunk(id)
}

test "games that sit out together go to the back with the least served first" {
  var turns = Turns.new()
  (ann, bob, cat) = (GameId(0), GameId(1), GameId(2))
  for id in [ann, bob, cat] { turns.add(id) }
  turns.build_chunk(ann, jobs: 900)
  turns.build_chunk(bob, jobs: 700)
  expect turns.line == [cat, ann, bob]

  turns.build_chunk(cat, jobs: 10)
  expect turns.line == [cat, bob, ann]
}
