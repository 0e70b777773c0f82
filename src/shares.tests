// How the jobs are shared among games whose chunks cost different numbers of them.
import random
import ./geometry { Chunk }
import ./rig { Rig, Workers, origin }
import ./scheduler { Assignment, game_of }

test "a game whose chunks take many jobs sits out until the others have caught up" {
  var rig = Rig()
  (ann, bob) = (rig.join_with_calls(100), rig.join())
  for x in 0..30 { rig.ask(bob, Chunk { x, y: 0 }) }

  // Ann is 386 jobs ahead after her second chunk and Bob's, and 816 after her third.
  rig.ask(ann, Chunk { x: 300, y: 100 })
  expect rig.next_built_for(14) == [ann, bob, ann, bob, ann] + List.filled(8, bob) + [ann]
}

test "a game that has been idle saves up a step's jobs, and not all that it missed" {
  var rig = Rig()
  (ann, bob) = (rig.join(), rig.join())
  rig.ask(bob, origin)
  for x in 0..20 { rig.ask(ann, Chunk { x: 100 * x, y: 100 }) }
  _ = rig.next_built_for(11)

  for x in 1..40 { rig.ask(bob, Chunk { x, y: 0 }) }
  expect rig.next_built_for(12) == [ann] + List.filled(10, bob) + [ann]
}

// The ways that a game keeps the workers busy. Its chunks cost 430 jobs, 44 or about 8.
type Habit =
  | lone_chunks
  | row
  | view
  | two_of_a_row_at_a_time  // It can't use many workers.
  | one_lone_chunk_at_a_time
  | one_lone_chunk_for_each_connection
  | lone_chunks_and_falling_behind

type Player { habit: Habit, id: GameId, y: Int, asked: Int = 0, jobs: Int = 0 }

fn Player.keep_busy(edit self, edit rig: Rig) {
  (open_calls, spacing) = match @habit {
    :lone_chunks | :lone_chunks_and_falling_behind => (4, 100)
    :row => (20, 1)
    :view => return rig.stand_at(@id, Chunk { x: 0, y: @y }, radius: 20)
    :two_of_a_row_at_a_time => (2, 1)
    :one_lone_chunk_at_a_time | :one_lone_chunk_for_each_connection => (1, 100)
  }

  if not rig.scheduler.take_answers(@id).is_empty() {
    if @habit is :one_lone_chunk_for_each_connection {
      rig.scheduler.leave(@id)
      @id = rig.join()
    } else if @habit is :lone_chunks_and_falling_behind {
      rig.scheduler.fall_behind(@id)
      rig.read_on(@id)
    }
  }

  while game_of(rig.scheduler, @id).calls.size < open_calls {
    rig.ask(@id, Chunk { x: spacing * @asked, y: @y })
    @asked += 1
  }
}

// How many of `total` jobs each game gets. The first leads, if `has_leader`.
fn shares_of(
  total: Int,
  habits: [Habit],
  has_leader: Bool,
  workers: Size,
  order: u64,
) -> List<Int> {
  var rig = Rig(max_pieces: total), rng = random.new(order)
  var players =
    List.filled_by(habits.size, i => Player { habit: habits[i], id: rig.join(), y: 100 * i })
  var running = List<Assignment>(), has_news = true
  for _ in 0..total {
    if has_news {
      for edit player in players { player.keep_busy(edit rig) }
      if has_leader { expect rig.ask_for_lead(players[0].id) }
    }

    while running.size < workers and rig.scheduler.start_job() is some(next) { running.push(next) }
    done = running.remove(rng.below(running.size))
    rig.finish(done)
    players[(done.chunk.y + 50) / 100].jobs += 1
    has_news = done.job.stage is :tiles
  }

  players.map(player => player.jobs)
}

// A share is only rough, since a turn isn't cut short.
const max_shortfall = 1500

test "a game that has work and keeps up gets its share of the jobs, whatever the others ask for" (
  habits: [Habit; 3],
  has_leader: Bool,
  workers: Workers,
  order: u64,
) {
  total = 12_000
  for at, jobs in shares_of(total, habits, has_leader, workers, order) {
    has_plenty_of_work = habits[at] is :lone_chunks | :row | :view
      or (habits[at] is :two_of_a_row_at_a_time and workers == 1)
    if not has_plenty_of_work { continue }
    share = if not has_leader { total / 3 } else if at == 0 { total / 2 } else { total / 4 }
    expect jobs >= share - max_shortfall
  }
}
