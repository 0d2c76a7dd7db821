// The search for trees that need few changes. It isn't sure to find the shortest one there is.
//
// It has three stages. It builds several starting trees, and `climb` takes each to a peak, which is
// a tree that no single move shortens. From the best of those, `wander` looks for other peaks. Then
// `gather` collects the trees around them.
//
// The same scores have to give the same trees, so the random numbers have a fixed seed. Drawing
// them in another order, or changing a constant here, changes which trees a new result has.
import random
import ./branches { Branches, Sides }
import ./profiles { changes_on, Profile, profiles_of }
import ./trees { Column, Tree, total_changes }

const starts = 20

// Each step of `wander` replaces a share of the features, which is drawn from this range. The range
// is a matter of tuning. On noisy studies of 60 specimens, staying at 5 percent or less left trees
// about 3 to 6 changes longer. Going above 40 took half as long again, and found none shorter
// overall.
const min_percent_replaced = 5
const max_percent_replaced = 40

// Another reading of one feature moves a tree's count by at most one, up or down. So a tree can
// only overtake the shortest if it's at most this far behind.
const max_extra = 1

pub data Candidates {
  // The shortest trees come first, and then those that need one more change.
  trees: List<Tree>,
  // Whether it came upon more such trees than it could keep.
  is_truncated: Bool,
}

data Counted { shape: Branches, changes: Int }

// Keeps up to `room` trees of each length. `earlier` has the trees of the study's earlier results.
// It goes on from those too, so its first tree is as short as any of them.
//
// Only tests pass `room` or `steps_per_specimen`. With less room a small study overflows, and with
// fewer steps a test runs quickly, or has a search that still misses some trees.
pub fn search(
  columns: [Column],
  specimens: Size,
  earlier: [Tree] = [],
  room: Size = 500,
  steps_per_specimen: Size = 100,
) -> Candidates {
  require specimens >= 2, room >= 1

  tips = profiles_of(columns, specimens)
  var rng = random.new(1), order = List.filled_by(specimens, i => Size(i)), peaks = List<Counted>()
  for _ in 0..starts {
    rng.shuffle(edit order)
    peaks.push(climb(Branches.grow(tips, order), tips, columns))
  }

  // Where few specimens share any features, the organizer's order can be the best clue.
  order.sort()
  peaks.push(climb(Branches.grow(tips, order), tips, columns))

  steps = step_count(specimens, steps_per_specimen)
  best = peaks.min_by(peak => peak.changes) else panic("there was a start")
  peaks.append(wander(best, steps, tips, columns, edit rng))
  gather(peaks, shortest_among(earlier, tips, columns), tips, columns, room)
}

// Moves branches until no single move shortens the tree. Unlike `sweep`, it makes only moves that
// shorten it. So it needs no random numbers, and has tried every move on the tree that it returns.
fn climb(take shape: Branches, tips: [Profile], columns: [Column]) -> Counted {
  var sides = Sides(tips), has_moved = true
  while has_moved {
    has_moved = false
    for cut in 0..shape.end_count() {
      moves = shape.moves(edit sides, cut, max_extra: -1)
      shape.apply(moves.min_by(move => move.extra) else continue)
      sides.forget()
      has_moved = true
    }
  }

  changes = total_changes(shape.rooted(), columns)
  Counted { shape, changes }
}

// Returns how many steps `wander` takes, which is the least of three numbers.
fn step_count(specimens: Size, steps_per_specimen: Size) -> Size {
  // More specimens have more peaks to visit. This is the one that applies from 10 to 51 of them.
  usual = steps_per_specimen * specimens

  // A smaller study has so few trees that more steps would only meet the same ones again.
  enough = specimens.pow(3)

  // A step takes time in proportion to the square of the number of specimens. With this much work,
  // a study of 60 specimens and 80 features takes about 4 seconds, and the largest about 20.
  affordable = 14_000_000 / specimens.pow(2)

  min(usual, min(enough, affordable))
}

// Returns the peak that each step ends on. A shorter or tied tree is often many moves from any peak
// that a start leads to, with only longer trees in between. So a step first rearranges the tree to
// suit scores in which some features stand in for others, and then climbs again. It's Nixon's
// ratchet (1999).
fn wander(
  take start: Counted,
  steps: Size,
  tips: [Profile],
  columns: [Column],
  edit rng: random.Rng,
) -> List<Counted> {
  proved require profiles.are_profiles_of(tips, columns)

  var current = start, peaks = List<Counted>()
  for _ in 0..steps {
    percent_replaced = rng.between(min_percent_replaced, max_percent_replaced)
    features = List.filled_by(columns.size, feature => {
      if rng.below(100) < percent_replaced { rng.below(columns.size) } else { feature }
    })

    var shape = copy current.shape
    _ = sweep(edit shape, tips.map(tip => features.map(feature => tip[feature])), edit rng)
    while sweep(edit shape, tips, edit rng) {}
    peak = Counted { shape, changes: changes_on(shape.rooted(), tips, columns) }
    peaks.push(peak)

    // Sometimes going on from a slightly longer tree keeps it from circling one peak.
    if peak.changes <= current.changes + rng.between(0, 2) { current = peak }
  }

  peaks
}

// Cuts each branch in turn, and joins its part wherever it needs the fewest changes. It chooses at
// random among equally good places, and so drifts across tied trees, where `climb` would stop at
// the first. That's how `wander` reaches a shorter tree that lies beyond them. Returns whether the
// tree got shorter.
fn sweep(edit shape: Branches, tips: [Profile], edit rng: random.Rng) -> Bool {
  var sides = Sides(tips), is_shorter = false
  first = rng.below(shape.end_count())
  for i in 0..shape.end_count() {
    moves = shape.moves(edit sides, (first + i) % shape.end_count(), max_extra: 0)
    least = moves.min_by(move => move.extra)?.extra else continue
    best = moves.filter(move => move.extra == least)

    // If none is shorter, staying where it is counts as one more choice.
    shape.apply(best.get(rng.below(best.size + Int(least == 0))) else continue)
    sides.forget()
    if least < 0 { is_shorter = true }
  }

  is_shorter
}

// Returns the trees that are within one change of the shortest of them, shortest first.
fn shortest_among(trees: [Tree], tips: [Profile], columns: [Column]) -> List<Counted> {
  proved require profiles.are_profiles_of(tips, columns)

  counts = trees.map(tree => changes_on(tree, tips, columns))
  fewest = counts.min() else return []
  var shortest = List<Counted>()
  for at, changes in counts {
    if changes > fewest + max_extra { continue }
    shortest.push(Counted { shape: Branches.of(trees[at], tips.size), changes })
  }

  shortest.sort_by(seed => seed.changes)
  shortest
}

// Collects the trees around the peaks and the earlier results' trees, and begins a new round
// whenever it meets a shorter one. The earlier trees come last, so they change nothing if it would
// have found them anyway.
fn gather(
  take peaks: List<Counted>,
  earlier: [Counted],
  tips: [Profile],
  columns: [Column],
  room: Size,
) -> Candidates {
  // Of all the trees gathered before, only the last round's shortest can still be within one
  // change.
  var last_round = List<Counted>()
  loop {
    peaks.sort_by(peak => peak.changes)
    var pool = Pool { room, fewest: peaks[0].changes }
    tied = peaks.filter(peak => peak.changes == pool.fewest)

    // The rest wait their turn, or they could fill the room that the tied trees' neighbors need.
    shorter = pool.explore(most_varied(tied) + tied, tips)
      else pool.explore(peaks, tips)
      else pool.explore(last_round, tips)
      else pool.explore(earlier, tips)
      else return pool.candidates()
    last_round = pool.shortest()
    peaks.push(climb(shorter, tips, columns))
  }
}

// Returns the first tree, and each that lacks a group which all those before it have. If there's no
// room for every tied tree, these are the ones that keep a false group out of the consensus.
fn most_varied(tied: [Counted]) -> List<Counted> {
  var varied: List<Counted> = [tied[0]], shared = Set.of(tied[0].shape.rooted().groups())
  for peak in tied[1..] {
    groups = Set.of(peak.shape.rooted().groups())
    if not groups.has_all(shared) { varied.push(peak) }
    shared.retain_all(groups)
  }

  varied
}

// Each list here is indexed by how many more changes its trees need than `fewest`. Where there
// are too many trees, `kept` holds one more than there's room for.
type Pool {
  room: Size,
  fewest: Int,
  kept: List<Map<Tree, Branches>> = List.filled(max_extra + 1, Map()),
  unexplored: List<Deque<Branches>> = List.filled(max_extra + 1, Deque()),
}

fn Pool.wants(self, extra: Int) -> Bool { extra <= max_extra and @kept[extra].size <= @room }

fn Pool.offer(edit self, take shape: Branches, extra: Int) {
  if not @wants(extra) { return }
  tree = shape.rooted()
  if @kept[extra].has(tree) { return }

  @kept[extra][tree] = shape
  if @kept[extra].size <= @room { @unexplored[extra].push_back(shape) }
}

// Offers these trees, then tries every move on each tree in the pool, shortest first, and adds the
// trees that it wants. Stops at a tree that's shorter than all of them, and returns it.
fn Pool.explore(edit self, seeds: [Counted], tips: [Profile]) -> Branches? {
  for seed in seeds {
    if seed.changes < @fewest { return seed.shape }
    @offer(seed.shape, seed.changes - @fewest)
  }

  var sides = Sides(tips)
  while @unexplored.find_where(queue => not queue.is_empty()) is some(behind) {
    shape = @unexplored[behind].pop_front() else panic("the queue isn't empty")
    sides.forget()
    for cut in 0..shape.end_count() {
      for move in shape.moves(edit sides, cut, max_extra - behind) {
        extra = behind + move.extra
        if extra >= 0 and not @wants(extra) { continue }
        var moved = copy shape
        moved.apply(move)
        if extra < 0 { return moved }
        @offer(moved, extra)
      }
    }
  }

  none
}

fn Pool.shortest(self) -> List<Counted> {
  @kept[0].map((_, shape) => Counted { shape, changes: @fewest })
}

fn Pool.candidates(self) -> Candidates {
  Candidates {
    trees: @kept.flat_map(trees => copy trees.keys().first_items(@room)),
    is_truncated: @kept.any(trees => trees.size > @room),
  }
}
