import ./geometry { Chunk }
import ./stand_ins { any_piece }

const origin = Chunk { x: 0, y: 0 }
const lake = Job { stage: :lakes, chunk: origin }

// Starts all that can start for `goal`.
fn Workshop.start_all(edit self, goal: Job) -> List<Job> {
  var started = List<Job>()
  loop {
    var blocked = Set<Job>()
    job = @find_job(goal, edit blocked) else return started
    _ = @start(job)
    started.push(job)
  }
}

test "a job starts once, and only when all of its inputs are built" {
  var workshop = Workshop.new(Seed(7), 100)
  land = workshop.start_all(lake)
  expect land == origin.within(1).map(chunk => Job { stage: :land, chunk })

  for job in land {
    expect workshop.start_all(lake) == []
    workshop.finish(job, any_piece())
  }

  expect workshop.start_all(lake) == [lake]
  workshop.finish(lake, any_piece())
  expect workshop.start_all(lake) == []
}

test "neighbors share work, whether it's built or in progress" {
  var workshop = Workshop.new(Seed(7), 100)
  land = workshop.start_all(lake)
  for job in land.first_items(4) { workshop.finish(job, any_piece()) }

  started = workshop.start_all(Job { stage: :lakes, chunk: Chunk { x: 1, y: 0 } })
  expect started.map(job => (job.chunk.x, job.chunk.y)) == [(2, -1), (2, 0), (2, 1)]
}

test "the oldest piece makes room, and is built again if it's needed" {
  var workshop = Workshop.new(Seed(7), 9)
  land = workshop.start_all(lake)
  for job in land { workshop.finish(job, any_piece()) }

  other = Job { stage: :land, chunk: Chunk { x: 50, y: 0 } }
  expect workshop.start_all(other) == [other]
  workshop.finish(other, any_piece())
  expect workshop.piece_count() == 9
  expect workshop.start_all(lake) == [land[0]]
}
