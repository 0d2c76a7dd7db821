import random
import ./samples { columns_of, every_tree, random_columns, random_reading, random_tree, reading_of }
import ./trees { total_changes }

// Each item is one researcher's scores.
fn votes_of(researchers: [List<Column>]) -> List<Votes> {
  List.filled_by(researchers[0].size, feature => {
    List.filled_by(researchers[0][feature].size, specimen => {
      researchers.map(columns => columns[feature][specimen])
    })
  })
}

fn analyze_outvoted(majority: [Str], minority: [Str]) -> Analysis {
  votes = votes_of([columns_of(majority), columns_of(majority), columns_of(minority)])
  analyze(votes, majority[0].size)
}

test "a reading that would regroup the specimens is important" {
  analysis = analyze_outvoted(["00110", "00011", "01110"], ["00111", "00011", "01110"])
  reported: Tree = :fork(:tip(0), :fork(:fork(:tip(1), :fork(:tip(2), :tip(3))), :tip(4)))
  expect analysis.trees[0] == FoundTree { tree: reported, changes: 4 }

  [trial] = analysis.trials else panic("one reading is disputed")
  rival = trial.rival else panic("it's important")
  expect trial.changes == 5 and rival.changes == 4
  favored: Tree = :fork(:tip(0), :fork(:tip(1), :fork(:tip(2), :fork(:tip(3), :tip(4)))))
  expect analysis.trees[rival.position] == FoundTree { tree: favored, changes: 5 }
}

test "readings that each only bring another tree level aren't important, or tried together" {
  analysis = analyze_outvoted(["0011", "0101", "0101"], ["0011", "0101", "0011"])
  expect analysis.trials.size == 2 and not analysis.trials.any(trial => trial.is_important())
}

test "where two researchers split, the side that's against the reported tree is important" {
  analysis = analyze(votes_of([columns_of(["0011", "0101"]), columns_of(["0010", "0100"])]), 4)
  expect analysis.trials.size == 4
  expect analysis.trials.count(trial => trial.is_important()) == 1
}

test "a reading that only lengthens every tree isn't important" {
  analysis = analyze_outvoted(["0011", "0000"], ["0011", "0001"])
  alternative = Alternative { feature: 1, specimen: 3, reading: reading_of('1') }
  expect analysis.trials == [Trial { alternative, changes: 2, rival: none, rules_out: 0 }]
}

test "researchers who agree have nothing to examine" {
  expect analyze_outvoted(["0011", "1?01"], ["0011", "1?01"]).trials.is_empty()
}

test "a reading is tried against a tree that was found before the reported one" {
  // The search first gathers trees that need 56 changes, and only then meets one that needs 55.
  majority = [
    "0312012210", "1213211200", "3313023232", "1132301322", "2000302110", "3301021002",
    "3322331000", "3133123010", "0231322011", "0323123310", "2303233102", "3123301131",
  ]
  var minority = copy majority
  minority[2] = "3313003232"

  analysis = analyze_outvoted(majority, minority)
  expect analysis.trees[0].changes == 55 and not analysis.is_truncated
  [trial] = analysis.trials else panic("one reading is disputed")
  expect trial.changes == 56 and trial.rival?.changes == 55
}

// Three researchers who each misread about a quarter of the features.
fn random_votes(edit rng: random.Rng, specimens: Size) -> List<Votes> {
  truth = random_columns(edit rng, specimens, 6)
  votes_of(List.filled_by(rng.between(2, 3), _ => {
    truth.map(column => column.map(reading => if rng.below(4) == 0 {
      random_reading(edit rng)
    } else {
      reading
    }))
  }))
}

fn lengths_under(alternative: Alternative, trees: [Tree], merged: [Column]) -> List<Int> {
  var columns = copy merged
  columns[alternative.feature][alternative.specimen] = alternative.reading
  trees.map(tree => total_changes(tree, columns))
}

test "every disputed reading is tried, and the verdict agrees with counting every tree again" {
  var rng = random.new(u64(each(0..60)))
  specimens = rng.between(4, 6)
  votes = random_votes(edit rng, specimens)
  analysis = analyze(votes, specimens)

  var untried = Set<Alternative>()
  for feature, column in votes {
    for specimen, readings in column {
      for reading in readings.filter(reading => reading != analysis.columns[feature][specimen]) {
        untried.add(Alternative { feature, specimen, reading })
      }
    }
  }

  expect analysis.trials.size == untried.size
  expect Set.of(analysis.trials.map(trial => trial.alternative)) == untried

  found = analysis.trees.map(each_found => each_found.tree)
  for trial in analysis.trials {
    lengths = lengths_under(trial.alternative, found, analysis.columns)
    expect trial.changes == lengths[0]
    expect trial.is_important() == lengths.any(changes => changes < lengths[0])
    if trial.rival is some(rival) {
      expect rival.changes == lengths[rival.position] and rival.changes == lengths.min()
    }

    // On studies this small, no tree that the search left out would have done better.
    expect lengths_under(trial.alternative, every_tree(specimens), analysis.columns).min()
      == lengths.min()
  }
}

test "on larger trees, a reading's rival is the first of the shortest under it" (seed: u64) {
  var rng = random.new(seed)
  specimens = rng.between(7, 30)
  votes = random_votes(edit rng, specimens)[..2]
  columns = votes.map(feature => feature.map(readings => merge(readings)))
  found = rank(List.filled_by(8, _ => random_tree(edit rng, specimens)), columns, specimens)
  for trial in try_readings(all_alternatives(votes), found, columns, specimens) {
    lengths = lengths_under(trial.alternative, found.map(it => it.tree), columns)
    expect trial.changes == lengths[0]
    expect (trial.rival?.position else 0) == lengths.find_min_by(changes => changes)
    expect (trial.rival?.changes else trial.changes) == lengths.min()
    tied = found.count(it => it.changes == found[0].changes)
    expect trial.rules_out == lengths[..tied].count(changes => changes != lengths.min())
  }
}
