// A tree in a form that's quick to rearrange, and what each rearrangement would cost.
//
// Where a tree is rooted doesn't affect its changes, so this form has no root. Each branch has two
// ends. The first ends belong to the specimens, and the rest come in threes, one for each fork.
import ./profiles { Profile }
import ./trees { Group, parent_states, Tree }

pub type Branches { specimens: Size, across: List<Size> }

// Moves the fork that has the end `cut`, and all that's across from that end, onto the branch that
// has the end `target`. `extra` is how many more changes the tree would then need.
pub data Move { cut: Size, target: Size, extra: Int }

// Adds the specimens in this order, each on the branch where it adds the fewest changes.
pub fn Branches.grow(tips: [Profile], order: [Size]) -> Branches {
  require tips.size >= 2, order.size == tips.size

  // An end that isn't in the tree yet is across from itself.
  var tree = Branches { specimens: tips.size, across: List.filled_by(tips.size, end => end) }
  tree.link(order[0], order[1])
  var sides = Sides(tips)
  for specimen in order[2..] {
    sides.forget()
    for end in 0..tree.across.size { tree.fill_side(end, edit sides) }
    ends = List.filled_by(tree.across.size, end => end).filter(end => end < tree.across[end])
    target = ends.min_by(
      end => graft_cost(sides.states[end], sides.states[tree.across[end]], tips[specimen])
    ) else panic("a tree has a branch")

    fork = tree.add_fork()
    tree.link(fork, specimen)
    tree.graft(fork, target)
  }

  tree
}

pub fn Branches.of(tree: Tree, specimens: Size) -> Branches {
  :fork(left, right) = tree else panic("a tree has a branch")
  var shape = Branches { specimens, across: List.filled_by(specimens, end => end) }
  left_end = shape.add_subtree(left)
  right_end = shape.add_subtree(right)
  shape.link(left_end, right_end)
  shape
}

// Returns the end at its root, which isn't linked yet.
fn Branches.add_subtree(edit self, tree: Tree) -> Size {
  match tree {
    :tip(specimen) => specimen
    :fork(left, right) => {
      left_end = @add_subtree(left)
      right_end = @add_subtree(right)
      fork = @add_fork()
      @link(fork + 1, left_end)
      @link(fork + 2, right_end)
      fork
    }
  }
}

// Returns the first of the new fork's three ends.
fn Branches.add_fork(edit self) -> Size {
  fork = @across.size
  @across.extend([fork, fork + 1, fork + 2])
  fork
}

pub fn Branches.end_count(self) -> Size { @across.size }

fn Branches.link(edit self, a: Size, b: Size) {
  @across[a] = b
  @across[b] = a
}

// Returns the other two ends at the same fork, or none for a specimen's end.
fn Branches.siblings(self, end: Size) -> (Size, Size)? {
  if end < @specimens { return none }
  place = (end - @specimens) % 3
  (end - place + (place + 1) % 3, end - place + (place + 2) % 3)
}

fn Branches.graft(edit self, cut: Size, target: Size) {
  (a, b) = @siblings(cut) else panic("only a fork is grafted")
  far_end = @across[target]
  @link(a, target)
  @link(b, far_end)
}

pub fn Branches.apply(edit self, move: Move) {
  (a, b) = @siblings(move.cut) else panic("only a fork is moved")
  @link(@across[a], @across[b])
  @graft(move.cut, move.target)
}

// For each end of a tree, the best states of the part that's on its side of the branch. The search
// spends nearly all of its time on these, so each is only worked out when it's needed, and in
// place.
pub type Sides {
  specimens: Size,
  states: List<Profile>,
  is_known: List<Bool>,
  // Room for `moves` to work out the states of what's across from each end, without the cut part.
  behind: List<Profile>,
}

pub fn Sides.new(tips: [Profile]) -> Sides {
  require tips.size >= 2

  ends = tips.size + 3 * (tips.size - 2)
  var states = copy tips
  states.grow_to(ends, tips[0])
  Sides {
    specimens: tips.size,
    states,
    is_known: List.filled_by(ends, end => end < tips.size),
    behind: states,
  }
}

// Call this whenever the tree changes.
pub fn Sides.forget(edit self) { @is_known[@specimens..].fill(false) }

// Works out this end's side, and so every side within it that faces the same way.
simd fn Branches.fill_side(self, end: Size, edit sides: Sides) {
  if sides.is_known[end] { return }
  (a, b) = @siblings(end) else panic("a specimen's side is known")

  // allow(may-not-terminate): it walks away from `end`, and a tree has no cycles.
  @fill_side(@across[a], edit sides)
  @fill_side(@across[b], edit sides)
  sides.states.edit_three(end, @across[a], @across[b], (side, left, right) => {
    for i in 0..side.size { side[i] = parent_states(left[i], right[i]) }
  })

  sides.is_known[end] = true
}

// Returns every move from this cut that adds at most `max_extra` changes.
pub simd fn Branches.moves(self, edit sides: Sides, cut: Size, max_extra: Int) -> List<Move> {
  (a, b) = @siblings(cut) else return []
  (left, right) = (@across[a], @across[b])
  for end in [left, right, @across[cut]] { @fill_side(end, edit sides) }
  pruned = sides.states[@across[cut]]
  current = graft_cost(sides.states[left], sides.states[right], pruned)

  // This walks outward from the cut. What's ahead is unchanged by the pruning, so only the states
  // of what's behind have to be worked out again.
  sides.behind[left].copy_from(sides.states[right])
  sides.behind[right].copy_from(sides.states[left])
  var moves = List<Move>(), to_visit: List<Size> = [left, right]
  while to_visit.pop() is some(entry) {
    (first, second) = @siblings(entry) else continue
    for (target, other) in [(first, second), (second, first)] {
      ahead = @across[target]
      cost = sides.behind.edit_two(entry, ahead, (behind, near) => {
        join_and_graft(edit near, behind, sides.states[@across[other]], sides.states[ahead], pruned)
      })

      extra = cost - current
      if extra <= max_extra { moves.push(Move { cut, target, extra }) }
      to_visit.push(ahead)
    }
  }

  moves
}

// Returns each of its groups that an equally short tree one move away lacks. A move breaks up just
// the groups of the branches that it carries its part across. So those trees, of which there may be
// tens of thousands, needn't be built.
pub fn Branches.weak_groups(self, tips: [Profile]) -> List<Group> {
  var sides = Sides(tips), is_crossed = List.filled(@across.size, false)
  for cut in 0..@across.size {
    (a, b) = @siblings(cut) else continue
    var is_target = List.filled(@across.size, false)
    for move in @moves(edit sides, cut, max_extra: 0) { is_target[move.target] = move.extra == 0 }
    for end in [a, b] { _ = @mark_crossed(end, is_target, edit is_crossed) }
  }

  // A branch's group is the side that lacks the first specimen.
  var groups = List<Group>()
  for end in 0..@across.size {
    if not is_crossed[end] { continue }
    (side, first) = @subtree(end)
    if first != 0 { groups.push(side.specimens().sorted()) }
  }

  groups
}

// Marks both ends of each branch that's on the way from this end to a target, short of the target
// itself. Returns whether this end's branch is a target or leads to one.
fn Branches.mark_crossed(self, end: Size, is_target: [Bool], edit is_crossed: List<Bool>) -> Bool {
  (a, b) = @siblings(@across[end]) else return is_target[end]

  // allow(may-not-terminate): it walks away from `end`, and a tree has no cycles.
  goes_left = @mark_crossed(a, is_target, edit is_crossed)
  goes_right = @mark_crossed(b, is_target, edit is_crossed)
  if not (goes_left or goes_right) { return is_target[end] }

  is_crossed[end] = true
  is_crossed[@across[end]] = true
  true
}

// Roots the tree beside the first specimen. Trees with the same branches come out equal.
pub fn Branches.rooted(self) -> Tree { :fork(:tip(0), @subtree(@across[0]).0) }

// Returns the subtree on this end's side, and its first specimen.
fn Branches.subtree(self, end: Size) -> (Tree, Size) {
  (a, b) = @siblings(end) else return (:tip(end), end)

  // allow(may-not-terminate): it walks away from `end`, and a tree has no cycles.
  (left, left_first) = @subtree(@across[a])
  (right, right_first) = @subtree(@across[b])
  if left_first < right_first {
    (:fork(left, right), left_first)
  } else {
    (:fork(right, left), right_first)
  }
}

// The changes that it takes to attach `pruned` to the branch between `a` and `b`.
fn graft_cost(a: [u16], b: [u16], pruned: [u16]) -> Int {
  require a.size == b.size == pruned.size, a.size <= 65_535

  var cost: u16 = 0  // As narrow as the states, so that it's counted in the same vector lanes.
  for i in 0..a.size {
    if parent_states(a[i], b[i]) & pruned[i] == 0 { cost += 1 }
  }

  cost
}

// Sets `near` to the join of `a` and `b`, and returns the `graft_cost` between that and `far`. One
// loop is quicker than two.
inline fn join_and_graft(edit near: [u16], a: [u16], b: [u16], far: [u16], pruned: [u16]) -> Int {
  require near.size == a.size == b.size == far.size == pruned.size, near.size <= 65_535

  var cost: u16 = 0
  for i in 0..near.size {
    joined = parent_states(a[i], b[i])
    near[i] = joined
    if parent_states(joined, far[i]) & pruned[i] == 0 { cost += 1 }
  }

  cost
}
