// The search for trees that need few changes. It isn't sure to find the shortest one there is.
import random
import ./branches { Branches, Sides }
import ./profiles { changes_on, Profile, profiles_of }
import ./trees { Column, Tree, total_changes }

const starts = 20

// A step of `wander` takes time in proportion to the square of the number of specimens. With this
// much work, a study of 60 specimens and 80 features takes about 4 seconds, and the largest
// about 20.
const work_limit = 14_000_000

// Another reading of one feature moves a tree's count by at most one, up or down. So a tree can
// only overtake the shortest if it's at most this far behind.
const max_extra = 1

pub data Candidates {
  // The shortest trees come first, and then those that need one more change.
  trees: List<Tree>,
  // Whether it came upon more such trees than it could keep.
  is_truncated: Bool,
}

data Counted { shape: Branches, changes: Int }

// Keeps up to `room` trees of each length. It also goes on from the `known` trees, so its first is
// as short as any of those. The same scores and known trees always give the same trees.
pub fn search(
  columns: [Column],
  specimens: Size,
  known: [Tree] = [],
  room: Size = 500,
  steps_per_specimen: Size = 100,
) -> Candidates {
  require specimens >= 2, room >= 1

  tips = profiles_of(columns, specimens)
  var rng = random.new(1), order = List.filled_by(specimens, i => Size(i)), peaks = List<Counted>()
  for _ in 0..starts {
    rng.shuffle(edit order)
    peaks.push(climb(Branches.grow(tips, order), tips, columns))
  }

  // Where few specimens share any features, the organizer's order can be the best clue.
  order.sort()
  peaks.push(climb(Branches.grow(tips, order), tips, columns))

  steps = min(min(specimens.pow(3), steps_per_specimen * specimens), work_limit / specimens.pow(2))
  best = peaks.min_by(peak => peak.changes) else panic("there was a start")
  peaks.append(wander(best, steps, tips, columns, edit rng))
  gather(peaks, shortest_among(known, tips, columns), tips, columns, room)
}

// Returns the peak that each step ends on. A shorter or tied tree is often many moves from any peak
// that a start leads to, with only longer trees in between. So a step first rearranges the tree to
// suit scores in which some features stand in for others, and then climbs again. It's Nixon's
// ratchet (1999).
fn wander(
  take start: Counted,
  steps: Size,
  tips: [Profile],
  columns: [Column],
  edit rng: random.Rng,
) -> List<Counted> {
  proved require profiles.are_profiles_of(tips, columns)

  var current = start, peaks = List<Counted>()
  for _ in 0..steps {
    percent_replaced = rng.between(5, 40)
    features = List.filled_by(columns.size, feature => {
      if rng.below(100) < percent_replaced { rng.below(columns.size) } else { feature }
    })

    var shape = copy current.shape
    _ = sweep(edit shape, tips.map(tip => features.map(feature => tip[feature])), edit rng)
    while sweep(edit shape, tips, edit rng) {}
    peak = Counted { shape, changes: changes_on(shape.rooted(), tips, columns) }
    peaks.push(peak)

    // Sometimes going on from a slightly longer tree keeps it from circling one peak.
    if peak.changes <= current.changes + rng.between(0, 2) { current = peak }
  }

  peaks
}

// Cuts each branch in turn, and joins its part wherever it needs the fewest changes. It chooses at
// random among equally good places, and so drifts across tied trees. Returns whether the tree got
// shorter.
fn sweep(edit shape: Branches, tips: [Profile], edit rng: random.Rng) -> Bool {
  var sides = Sides(tips), is_shorter = false
  first = rng.below(shape.end_count())
  for i in 0..shape.end_count() {
    moves = shape.moves(edit sides, (first + i) % shape.end_count(), max_extra: 0)
    least = moves.min_by(move => move.extra)?.extra else continue
    best = moves.filter(move => move.extra == least)

    // If none is shorter, staying where it is counts as one more choice.
    shape.apply(best.get(rng.below(best.size + Int(least == 0))) else continue)
    sides.forget()
    if least < 0 { is_shorter = true }
  }

  is_shorter
}

// Returns the trees that are within one change of the shortest of them, shortest first.
fn shortest_among(trees: [Tree], tips: [Profile], columns: [Column]) -> List<Counted> {
  proved require profiles.are_profiles_of(tips, columns)

  counts = trees.map(tree => changes_on(tree, tips, columns))
  fewest = counts.min() else return []
  var shortest = List<Counted>()
  for at, changes in counts {
    if changes > fewest + max_extra { continue }
    shortest.push(Counted { shape: Branches.of(trees[at], tips.size), changes })
  }

  shortest.sort_by(seed => seed.changes)
  shortest
}

// Collects the trees around the peaks and the known trees, and begins a new round whenever it meets
// a shorter one. The known trees come last, so they change nothing if it would have found them
// anyway.
fn gather(
  take peaks: List<Counted>,
  known: [Counted],
  tips: [Profile],
  columns: [Column],
  room: Size,
) -> Candidates {
  // Of all the earlier trees, only the last round's shortest can still be within one change.
  var earlier = List<Counted>()
  loop {
    peaks.sort_by(peak => peak.changes)
    var pool = Pool { room, fewest: peaks[0].changes }
    tied = peaks.filter(peak => peak.changes == pool.fewest)

    // The rest wait their turn, or they could fill the room that the tied trees' neighbors need.
    shorter = pool.explore(most_varied(tied) + tied, tips)
      else pool.explore(peaks, tips)
      else pool.explore(earlier, tips)
      else pool.explore(known, tips)
      else return pool.candidates()
    earlier = pool.shortest()
    peaks.push(climb(shorter, tips, columns))
  }
}

// Returns the first tree, and each that lacks a group which all those before it have. If there's no
// room for every tied tree, these are the ones that keep a false group out of the consensus.
fn most_varied(tied: [Counted]) -> List<Counted> {
  var varied: List<Counted> = [tied[0]], shared = Set.of(tied[0].shape.rooted().groups())
  for peak in tied[1..] {
    groups = Set.of(peak.shape.rooted().groups())
    if not groups.has_all(shared) { varied.push(peak) }
    shared.retain_all(groups)
  }

  varied
}

// Moves branches until no single move shortens the tree.
fn climb(take shape: Branches, tips: [Profile], columns: [Column]) -> Counted {
  var sides = Sides(tips), has_moved = true
  while has_moved {
    has_moved = false
    for cut in 0..shape.end_count() {
      moves = shape.moves(edit sides, cut, max_extra: -1)
      shape.apply(moves.min_by(move => move.extra) else continue)
      sides.forget()
      has_moved = true
    }
  }

  changes = total_changes(shape.rooted(), columns)
  Counted { shape, changes }
}

// Each list here is indexed by how many more changes its trees need than `fewest`. Where there
// are too many trees, `kept` holds one more than there's room for.
type Pool {
  room: Size,
  fewest: Int,
  kept: List<Map<Tree, Branches>> = List.filled(max_extra + 1, Map()),
  unexplored: List<Deque<Branches>> = List.filled(max_extra + 1, Deque()),
}

fn Pool.wants(self, extra: Int) -> Bool { extra <= max_extra and @kept[extra].size <= @room }

fn Pool.offer(edit self, take shape: Branches, extra: Int) {
  if not @wants(extra) { return }
  tree = shape.rooted()
  if @kept[extra].has(tree) { return }

  @kept[extra][tree] = shape
  if @kept[extra].size <= @room { @unexplored[extra].push_back(shape) }
}

// Offers these trees, then tries every move on each tree in the pool, shortest first, and adds the
// trees that it wants. Stops at a tree that's shorter than all of them, and returns it.
fn Pool.explore(edit self, seeds: [Counted], tips: [Profile]) -> Branches? {
  for seed in seeds {
    if seed.changes < @fewest { return seed.shape }
    @offer(seed.shape, seed.changes - @fewest)
  }

  var sides = Sides(tips)
  while @unexplored.find_where(queue => not queue.is_empty()) is some(behind) {
    shape = @unexplored[behind].pop_front() else panic("the queue isn't empty")
    sides.forget()
    for cut in 0..shape.end_count() {
      for move in shape.moves(edit sides, cut, max_extra - behind) {
        extra = behind + move.extra
        if extra >= 0 and not @wants(extra) { continue }
        var moved = copy shape
        moved.apply(move)
        if extra < 0 { return moved }
        @offer(moved, extra)
      }
    }
  }

  none
}

fn Pool.shortest(self) -> List<Counted> {
  @kept[0].map((_, shape) => Counted { shape, changes: @fewest })
}

fn Pool.candidates(self) -> Candidates {
  Candidates {
    trees: @kept.flat_map(trees => copy trees.keys().first_items(@room)),
    is_truncated: @kept.any(trees => trees.size > @room),
  }
}
