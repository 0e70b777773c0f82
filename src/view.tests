import ./noise { Seed }
import ./stand_ins { any_piece }

type Place = (Int, Int)

fn sight_at(x: Int, y: Int, radius: Radius) -> Sight { Sight { center: Chunk { x, y }, radius } }

fn View.look(edit self, x: Int, y: Int, radius: Radius) {
  self = @moved_to(sight_at(x, y, radius), Workshop.new(Seed(7), 100))
}

fn places_in(update: Update) -> List<Place> {
  update.shown.map(shown => (shown.chunk.x, shown.chunk.y))
}

// Moves the view, and returns all that it then shows.
fn View.walk(edit self, x: Int, y: Int, radius: Radius) -> List<Place> {
  @look(x, y, radius)
  for chunk in copy @unbuilt { @settle(chunk, :failed) }
  update = @show(@missing.size)
  expect @completed() == sight_at(x, y, radius)
  places_in(update)
}

test "chunks are shown nearest first, and then by the smaller y and the smaller x" {
  var view = View.off()
  expect view.walk(0, 0, 1)
    == [(0, 0), (0, -1), (-1, 0), (1, 0), (0, 1), (-1, -1), (1, -1), (-1, 1), (1, 1)]
}

test "the largest view is in order of the straight line" {
  var view = View.off()
  shown = view.walk(5, -9, 31).map(((x, y)) => ((x - 5).pow(2) + (y + 9).pow(2), y, x))
  expect shown.size == 3969 and every i in 1..shown.size { shown[i - 1] < shown[i] }
}

test "a game keeps the chunks that are one step outside its view, and forgets the rest" {
  var view = View.off()
  _ = view.walk(0, 0, 1)
  expect view.walk(1, 0, 1) == [(2, 0), (2, -1), (2, 1)]
  expect view.walk(0, 0, 1) == []
  expect view.walk(2, 0, 1) == [(3, 0), (3, -1), (3, 1)]
  expect view.walk(0, 0, 1) == [(-1, 0), (-1, -1), (-1, 1)]
  expect view.walk(0, 0, 0) == [] and view.walk(0, 0, 1) == []
}

test "a view stops at the furthest chunk that a game can ask for" {
  var view = View.off()
  far = 1_000_000_000_000_000
  expect view.walk(far, -far, 1)
    == [(far, -far), (far - 1, -far), (far, 1 - far), (far - 1, 1 - far)]
  expect view.walk(-far, far, 31).size == 32 * 32
}

test "a chunk that's ready waits for the nearer ones, and the last brings `complete`" {
  var view = View.off()
  view.look(0, 0, 1)
  for chunk in copy view.unbuilt[1..] { view.settle(chunk, :failed) }
  expect not view.can_show() and view.show(9) == Update {}

  view.settle(Chunk { x: 0, y: 0 }, :failed)
  (first, rest) = (view.show(8), view.show(8))
  expect first.shown.size == 8 and first.completed is none
  expect places_in(rest) == [(1, 1)] and rest.completed == sight_at(0, 0, 1)
  expect view.show(8) == Update {}
}

test "a chunk that's ready outlasts its piece in memory, even if the view moves" {
  var view = View.off(), workshop = Workshop.new(Seed(7), 1)
  (chunk, piece) = (Chunk { x: 1, y: 0 }, any_piece())
  workshop.finish(Job.last(chunk), piece)
  view = view.moved_to(sight_at(0, 0, 1), workshop)
  workshop.finish(Job.last(Chunk { x: 50, y: 0 }), piece)
  view = view.moved_to(sight_at(1, 0, 1), workshop)
  expect view.show(9) == Update { shown: [ShownChunk { chunk, build: :built(piece) }] }
}
