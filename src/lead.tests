// What the lead gets a game, and what it leaves the others.
import ./geometry { Chunk }
import ./rig { Rig, jobs_for, origin }
import ./scheduler { Assignment }

// Four games with calls that share no work. The last in line leads.
fn join_class_with_leader(edit rig: Rig) -> [GameId; 4] {
  ids = [
    rig.join_with_calls(0),
    rig.join_with_calls(100),
    rig.join_with_calls(200),
    rig.join_with_calls(300),
  ]
  expect rig.ask_for_lead(ids[3])
  ids
}

test "the leader has a turn after each other game's, until it gives up the lead" {
  var rig = Rig()
  [ann, bob, cat, leader] = join_class_with_leader(edit rig)
  for x in 3..9 { rig.ask(leader, Chunk { x: 100 * x, y: 300 }, priority: -9) }

  expect rig.next_built_for(8) == [leader, ann, leader, bob, leader, cat, leader, ann]

  rig.scheduler.give_up_lead(leader)
  expect rig.next_built_for(4) == [bob, cat, leader, ann]
}

test "a leader's view goes ahead too, and a turn that it interrupts carries on" {
  var rig = Rig()
  [ann, bob] = [100, 200].map(y => rig.join_with_calls(y)) else panic("two games")
  leader = rig.join()
  expect rig.ask_for_lead(leader)
  expect rig.next_served(700) == List.filled(700, ann)

  rig.stand_at(leader, origin, radius: 1)
  expect rig.run(430) == jobs_for(origin)
  expect rig.next_served(1301) == List.filled(300, ann) + List.filled(1000, leader) + [bob]
}

test "a leader whose chunks take few jobs gets as many as the other game's turn had" {
  var rig = Rig()
  [ann, bob] = [100, 200].map(y => rig.join_with_calls(y)) else panic("two games")
  leader = rig.join()
  expect rig.ask_for_lead(leader)
  for x in 0..20 { rig.ask(leader, Chunk { x, y: 0 }) }

  // Its first chunk has matched Ann's already. The rest take 44 jobs, so ten match Bob's 430.
  expect rig.next_built_for(14) == [leader, ann, leader, bob] + List.filled(9, leader) + [ann]
}

test "a leader whose chunks take many jobs waits for one turn, which has as many" {
  var rig = Rig()
  (ann, bob, leader) = (rig.join(), rig.join(), rig.join())
  expect rig.ask_for_lead(leader)
  for x in 0..30 {
    for y, id in [ann, bob] { rig.ask(id, Chunk { x, y: 100 * y }) }
    rig.ask(leader, Chunk { x: 100 * x, y: 200 })
  }

  expect rig.next_built_for(4) == [leader, ann, leader, bob]

  // The leader has used up its leeway after another two chunks.
  expect rig.next_built_for(2) == [leader, ann]
  for (id, count) in [(bob, 8), (ann, 9), (bob, 10)] {
    expect rig.next_built_for(1 + count) == [leader] + List.filled(count, id)
  }
}

test "a leader can't keep the workers by having spare ones build its chunks" {
  var rig = Rig(), running = List<Assignment>()
  (ann, leader) = (rig.join(), rig.join())
  expect rig.ask_for_lead(leader)
  for x in 1..=3 { rig.ask(ann, Chunk { x: 100 * x, y: 0 }) }
  rig.stand_at(leader, origin, radius: 31)

  // Each of Ann's chunks takes a turn of hers and one of the leader's, of about 500 jobs each.
  for _ in 0..4000 {
    while running.size < 15 and rig.scheduler.start_job() is some(next) { running.push(next) }
    rig.finish(running.remove(0))
  }

  expect rig.received(ann).size == 3
}

test "spare workers serve the leader before the rest of the line" {
  var rig = Rig(), served = List<GameId>()
  [ann, bob, cat, leader] = join_class_with_leader(edit rig)
  expect rig.next_built_for(1) == [leader]
  while rig.scheduler.start_job() is some(assignment) { served.push(assignment.game) }
  served.dedup()
  expect served == [ann, leader, bob, cat]
}

test "a leader doesn't lose its turn while its most urgent chunk waits for a slow job" {
  var rig = Rig()
  [_, _, _, leader] = join_class_with_leader(edit rig)
  for x in 3..9 { rig.ask(leader, Chunk { x: 100 * x, y: 300 }) }
  slow = rig.scheduler.start_job() else panic("no job")
  _ = rig.run(2000)
  rig.finish(slow)
  expect rig.scheduler.start_job()?.chunk == slow.chunk
}

test "a leader that's behind keeps the lead, and has no job started until it catches up" {
  var rig = Rig()
  [ann, bob, cat, leader] = join_class_with_leader(edit rig)
  rig.scheduler.fall_behind(leader)
  expect not rig.ask_for_lead(ann)
  expect rig.next_built_for(2) == [ann, bob]

  rig.read_on(leader)
  expect rig.next_built_for(3) == [leader, cat, leader]
}

type Trick = cancels | hops | falls_behind | takes_the_lead_again | reconnects

test "a leader can't keep the workers, whatever it does between jobs" {
  var rig = Rig()
  var leader = rig.join()
  expect rig.ask_for_lead(leader)
  [ann, bob] = [100, 200].map(y => rig.join_with_calls(y)) else panic("two games")
  trick = each(Trick.all)

  // Bob's chunk follows two of the leader's turns, and one of Ann's that matches the first.
  for step in 1..=3 * 1000 + 430 {
    chunk = Chunk { x: -100 * step, y: 0 }
    match trick {
      :cancels => rig.withdraw(leader, Chunk { x: chunk.x + 100, y: 0 })
      :hops => rig.stand_at(leader, chunk)
      :falls_behind => rig.scheduler.fall_behind(leader)
      :takes_the_lead_again => rig.scheduler.give_up_lead(leader)
      :reconnects => {
        rig.scheduler.leave(leader)
        leader = rig.join()
      }
    }

    rig.read_on(leader)
    expect rig.ask_for_lead(leader)
    rig.ask(leader, chunk, priority: -1)
    _ = rig.run(1)
  }

  for id in [ann, bob] { expect not rig.received(id).is_empty() }
}

test "games that pass the lead around hold up nobody, and keep their own places" {
  var rig = Rig()
  ids = List.filled_by(4, i => rig.join_with_calls(100 * i))
  for step in 0..ids.size * (430 + 1000) {
    passer = ids[2 * (step % 2)]
    expect rig.ask_for_lead(passer)
    _ = rig.run(1)
    rig.scheduler.give_up_lead(passer)
  }

  for id in ids { expect not rig.received(id).is_empty() }
}
