import random
import ./profiles { profiles_of }
import ./samples { columns_of, random_columns }
import ./trees { total_changes }

fn in_order(count: Size) -> List<Size> { List.filled_by(count, i => i) }

test "a tree grows by putting each specimen beside its closest relative" {
  tips = profiles_of(columns_of(["0101", "0101"]), 4)
  expected: Tree = :fork(:tip(0), :fork(:fork(:tip(1), :tip(3)), :tip(2)))
  expect Branches.grow(tips, [0, 1, 2, 3]).rooted() == expected
  expect Branches.grow(tips, [3, 2, 1, 0]).rooted() == expected
}

test "each move keeps every specimen, and costs what the exact count says" (seed: u64) {
  var rng = random.new(seed)
  count = rng.between(4, 8)
  columns = random_columns(edit rng, count, 5)
  tips = profiles_of(columns, count)
  var order = in_order(count)
  rng.shuffle(edit order)
  tree = Branches.grow(tips, order)
  expect Branches.of(tree.rooted(), count).rooted() == tree.rooted()
  before = total_changes(tree.rooted(), columns)

  // The sides are first those of another tree, as they are after a move.
  var sides = Sides(tips), neighbors = Set<Tree>()
  _ = Branches.grow(tips, in_order(count)).moves(edit sides, count, 0)
  sides.forget()
  for cut in 0..tree.end_count() {
    for move in tree.moves(edit sides, cut, 1000) {
      var moved = copy tree
      moved.apply(move)
      expect moved.rooted().specimens().sorted() == in_order(count)
      expect total_changes(moved.rooted(), columns) == before + move.extra
      neighbors.add(moved.rooted())
    }
  }

  // Allen and Steel (2001) give the number of trees that are one such move away.
  expect neighbors.size == 2 * (count - 3) * (2 * count - 7)
}
