import ./consensus
import ./samples { columns_of, every_tree, random_columns, random_tree }

test "on small studies it finds a tree that's as short as any" {
  var rng = random.new(u64(each(0..40)))
  columns = random_columns(edit rng, 7, 12)
  counts = search(columns, 7).trees.map(tree => total_changes(tree, columns))
  expect counts[0] == every_tree(7).map(tree => total_changes(tree, columns)).min()
}

test "it keeps distinct, whole trees within one change of the first, in order" (seed: u64) {
  var rng = random.new(seed)
  count = rng.between(2, 7)
  columns = random_columns(edit rng, count, rng.below(8))
  found = search(columns, count, room: 5).trees
  counts = found.map(tree => total_changes(tree, columns))
  expect counts.is_sorted() and counts.all(changes => changes <= counts[0] + 1)
  expect Set.of(found).size == found.size
  expect found.all(tree => tree.specimens().sorted() == List.filled_by(count, i => i))
}

test "a study of 20 specimens gets a tree as short as the best that's known, in either order" {
  set_time_limit(2m)
  rows = """
    000000?0010100?10??0 2????000?11???12?00? 00020100010000120000 21?02010?01?1010?00?
    1?0??0001120??001000 00?10010?00?0001?02? 0?1??0?02000???10??1 ??0???0?2??0??0?0200
    11000000200000000220 ??0?????2??0????0??1 20110010002110100001 21100001202000100100
    ?1?02???????01?????? ?1?00???????00?????? 00100000201101001211 00020110000000000000
    ??0???0?2??1??1?0000 20000000100001101121 ?1000?0?0??0010?1101 20112110011111100001
    """.words()
    .list()
  listed = if each(false, true) { rows[..1] + rows[1..].reversed() } else { copy rows }
  columns = List.filled_by(20, feature => listed.map(row => samples.reading_of(row[feature])))
  expect total_changes(search(columns, 20).trees[0], columns) <= 60
}

fn renumbered(tree: Tree, numbers: [Size]) -> Tree {
  match tree {
    :tip(specimen) => :tip(numbers[specimen])
    :fork(left, right) => :fork(renumbered(left, numbers), renumbered(right, numbers))
  }
}

fn shortest_found(columns: [Column], specimens: Size) -> List<Tree> {
  found = search(columns, specimens).trees
  fewest = total_changes(found[0], columns)
  found.filter(tree => total_changes(tree, columns) == fewest)
}

// These studies are too large to try every tree. But a search that misses one seldom misses the
// same one in another order.
test "on noisy studies it finds the same shortest trees, in whichever order the specimens are listed" {
  set_time_limit(2m)
  var rng = random.new(u64(each(0..8)))
  count = rng.between(14, 18)
  columns = random_columns(edit rng, count, 16)
  var order = List.filled_by(count, i => Size(i))
  rng.shuffle(edit order)
  reordered = shortest_found(columns.map(column => order.map(specimen => column[specimen])), count)
  expect Set.of(reordered.map(tree => Branches.of(renumbered(tree, order), count).rooted()))
    == Set.of(shortest_found(columns, count))
}

// From a single start, the search often meets a shorter tree after it has gathered others.
test "a tree that was found is left out only if it's too long, or with a warning" {
  var rng = random.new(u64(each(0..300)))
  count = rng.between(8, 11)
  columns = random_columns(edit rng, count, 30)
  tips = profiles_of(columns, count)
  start = climb(Branches.grow(tips, List.filled_by(count, i => i)), tips, columns)
  room = each(2, 50)

  var first_round = Pool { room, fewest: start.changes }
  _ = first_round.explore([start], tips)
  early = first_round.candidates().trees

  found = gather([start], [], tips, columns, room)
  fewest = total_changes(found.trees[0], columns)
  left_out = early.filter(tree => not found.trees.has(tree))
  expect found.is_truncated or left_out.all(tree => total_changes(tree, columns) > fewest + 1)
}

test "it recovers a large tree whose groups each have a feature of their own" {
  var rng = random.new(u64(each(0..3)))
  groups = random_tree(edit rng, 30).groups()[1..]
  columns: List<Column> = groups.map(group => {
    List.filled_by(30, i => samples.reading_of(if group.has(i) { '1' } else { '0' }))
  })

  expect total_changes(search(columns, 30, steps_per_specimen: 1).trees[0], columns) == groups.size
}

// Each feature links six neighbors in the list, and is missing from the rest.
test "it finds the ladder that a chain of fragmentary specimens is listed in" {
  columns: List<Column> = List.filled_by(37, feature => List.filled_by(40, specimen => {
    samples.reading_of("000111".get(specimen - feature + 1) else '?')
  }))

  expect total_changes(search(columns, 40, steps_per_specimen: 0).trees[0], columns) == 37
}

test "it says when more trees tie than it can keep" {
  columns = columns_of(["?????"])
  whole = search(columns, 5, room: 15)
  expect Set.of(whole.trees) == Set.of(every_tree(5)) and not whole.is_truncated
  part = search(columns, 5, room: 14)
  expect part.trees.size == 14 and part.is_truncated
}

fn groups_of_the_tied(found: Candidates, columns: [Column]) -> Set<trees.Group> {
  fewest = total_changes(found.trees[0], columns)
  consensus.shared_groups(found.trees.filter(tree => total_changes(tree, columns) == fewest))
}

test "where it can't keep all the tied trees, it keeps those that lack the others' groups" {
  set_time_limit(2m)
  var rng = random.new(u64(each(0..20)))
  columns = random_columns(edit rng, 10, 5)
  expect groups_of_the_tied(search(columns, 10, room: 8), columns)
    == groups_of_the_tied(search(columns, 10), columns)
}

// It climbs from other starts than `search` does, and so often ends elsewhere.
fn trees_from_another_search(columns: [Column], specimens: Size) -> List<Tree> {
  tips = profiles_of(columns, specimens)
  var rng = random.new(2), order = List.filled_by(specimens, i => Size(i))
  List.filled_by(60, _ => {
    rng.shuffle(edit order)
    climb(Branches.grow(tips, order), tips, columns).shape.rooted()
  })
}

test "it keeps the earlier trees that are short enough, including those that it would have missed" {
  set_time_limit(2m)
  var shorter_count = 0, missed_count = 0
  for seed in 0..8 {
    var rng = random.new(u64(seed))
    columns = random_columns(edit rng, 18, 60)
    earlier = trees_from_another_search(columns, 18)

    // With all of its steps, it would miss none of them.
    alone = search(columns, 18, steps_per_specimen: 0)
    found = search(columns, 18, earlier, steps_per_specimen: 0)
    fewest = total_changes(found.trees[0], columns)
    expect not found.is_truncated and fewest <= total_changes(alone.trees[0], columns)
    for tree in earlier {
      expect fewest <= total_changes(tree, columns)
      expect found.trees.has(tree) == (total_changes(tree, columns) <= fewest + 1)
    }

    if fewest < total_changes(alone.trees[0], columns) {
      shorter_count += 1
    } else if earlier.any(tree => found.trees.has(tree) and not alone.trees.has(tree)) {
      missed_count += 1
    }
  }

  // Otherwise a search that ignored the earlier trees would pass.
  expect shorter_count > 0 and missed_count > 0
}

// Otherwise a team would put the difference down to the bone that they examined.
test "a revision that changes no score finds just the same trees" {
  set_time_limit(2m)
  var rng = random.new(u64(each(0..12)))
  count = rng.between(9, 12)
  columns = random_columns(edit rng, count, rng.between(4, 12))
  blind = search(columns, count, room: 20)
  expect search(columns, count, blind.trees, room: 20) == blind
}

test "counting all the features at once agrees with counting each" (seed: u64) {
  var rng = random.new(seed)
  count = rng.between(2, 20)
  (columns, tree) = (random_columns(edit rng, count, rng.below(40)), random_tree(edit rng, count))
  expect changes_on(tree, profiles_of(columns, count), columns) == total_changes(tree, columns)
}
