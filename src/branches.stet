// A tree in a form that's quick to rearrange, and what each rearrangement would cost.
//
// Where a tree is rooted doesn't affect its changes, so this form has no root. Each branch has two
// ends. The first ends belong to the specimens, and the rest come in threes, one for each fork.
import ./profiles { join, Profile }
import ./trees { parent_states, Tree }

pub type Branches { specimens: Size, across: List<Size> }

// Moves the fork that has the end `cut`, and all that's across from that end, onto the branch that
// has the end `target`. `extra` is how many more changes the tree would then need.
pub data Move { cut: Size, target: Size, extra: Int }

// Adds the specimens in this order, each on the branch where it adds the fewest changes.
pub fn Branches.grow(tips: [Profile], order: [Size]) -> Branches {
  require tips.size >= 2, order.size == tips.size

  // An end that isn't in the tree yet is across from itself.
  var tree = Branches { specimens: tips.size, across: List.filled_by(tips.size, end => end) }
  tree.link(order[0], order[1])
  for specimen in order[2..] {
    sides = tree.sides(tips)
    ends = List.filled_by(tree.across.size, end => end).filter(end => end < tree.across[end])
    target = ends.min_by(end => graft_cost(sides[end], sides[tree.across[end]], tips[specimen]))
      else panic("a tree has a branch")

    fork = tree.add_fork()
    tree.link(fork, specimen)
    tree.graft(fork, target)
  }

  tree
}

// Returns the first of the new fork's three ends.
fn Branches.add_fork(edit self) -> Size {
  fork = @across.size
  @across.extend([fork, fork + 1, fork + 2])
  fork
}

pub fn Branches.end_count(self) -> Size { @across.size }

fn Branches.link(edit self, a: Size, b: Size) {
  @across[a] = b
  @across[b] = a
}

// Returns the other two ends at the same fork, or none for a specimen's end.
fn Branches.siblings(self, end: Size) -> (Size, Size)? {
  if end < @specimens { return none }
  place = (end - @specimens) % 3
  (end - place + (place + 1) % 3, end - place + (place + 2) % 3)
}

fn Branches.graft(edit self, cut: Size, target: Size) {
  (a, b) = @siblings(cut) else panic("only a fork is grafted")
  far_end = @across[target]
  @link(a, target)
  @link(b, far_end)
}

pub fn Branches.apply(edit self, move: Move) {
  (a, b) = @siblings(move.cut) else panic("only a fork is moved")
  @link(@across[a], @across[b])
  @graft(move.cut, move.target)
}

// Returns for each end the best states of the part of the tree that's on its side of the branch.
pub fn Branches.sides(self, tips: [Profile]) -> List<Profile> {
  var sides = copy tips, is_known = List.filled_by(@across.size, end => end < @specimens)
  sides.grow_to(@across.size, [])
  for end in 0..@across.size { @fill_side(end, edit sides, edit is_known) }
  sides
}

fn Branches.fill_side(self, end: Size, edit sides: List<Profile>, edit is_known: List<Bool>) {
  if is_known[end] { return }
  (a, b) = @siblings(end) else panic("a specimen's side is known")

  // allow(may-not-terminate): it walks away from `end`, and a tree has no cycles.
  @fill_side(@across[a], edit sides, edit is_known)
  @fill_side(@across[b], edit sides, edit is_known)
  sides[end] = join(sides[@across[a]], sides[@across[b]])
  is_known[end] = true
}

// Returns every move from this cut that adds at most `max_extra` changes.
pub fn Branches.moves(self, sides: [Profile], cut: Size, max_extra: Int) -> List<Move> {
  (a, b) = @siblings(cut) else return []
  (left, right) = (@across[a], @across[b])
  pruned = sides[@across[cut]]
  current = graft_cost(sides[left], sides[right], pruned)

  // This walks outward from the cut. What's ahead is unchanged by the pruning, so only the states
  // of what's behind have to be worked out again.
  var moves = List<Move>()
  var to_visit: List<(Size, Profile)> = [(left, sides[right]), (right, sides[left])]
  while to_visit.pop() is some((entry, behind)) {
    (first, second) = @siblings(entry) else continue
    for (target, other) in [(first, second), (second, first)] {
      near = join(behind, sides[@across[other]])
      extra = graft_cost(near, sides[@across[target]], pruned) - current
      if extra <= max_extra { moves.push(Move { cut, target, extra }) }
      to_visit.push((@across[target], near))
    }
  }

  moves
}

// Roots the tree beside the first specimen. Trees with the same branches come out equal.
pub fn Branches.rooted(self) -> Tree { :fork(:tip(0), @subtree(@across[0]).0) }

// Returns the subtree on this end's side, and its first specimen.
fn Branches.subtree(self, end: Size) -> (Tree, Size) {
  (a, b) = @siblings(end) else return (:tip(end), end)

  // allow(may-not-terminate): it walks away from `end`, and a tree has no cycles.
  (left, left_first) = @subtree(@across[a])
  (right, right_first) = @subtree(@across[b])
  if left_first < right_first {
    (:fork(left, right), left_first)
  } else {
    (:fork(right, left), right_first)
  }
}

// The changes that it takes to attach `pruned` to the branch between `a` and `b`.
fn graft_cost(a: [u16], b: [u16], pruned: [u16]) -> Int {
  require a.size == b.size == pruned.size, a.size <= 65_535

  var cost: u16 = 0  // As narrow as the states, so that it's counted in the same vector lanes.
  for i in 0..a.size {
    if parent_states(a[i], b[i]) & pruned[i] == 0 { cost += 1 }
  }

  cost
}
