import ./analysis { analyze }

const cusps = Dispute { specimen: 1, feature: 0 }
const fusion = Dispute { specimen: 1, feature: 1 }

fn agreeing(dispute: Dispute, reading: Reading) -> Revision {
  Revision { note: "Examined", agree: Map.of_pairs([(dispute, reading)]), withdraw: Set() }
}

test "an agreement carries forward until it's replaced or withdrawn" {
  revisions = [
    agreeing(cusps, :seen(1)),
    agreeing(fusion, :missing),
    agreeing(cusps, :seen(2)),
    Revision { note: "Examined again", agree: Map(), withdraw: Set.of([cusps]) },
  ]

  first = (cusps, Agreement { reading: :seen(1), revision: 1 })
  second = (fusion, Agreement { reading: :missing, revision: 2 })
  third = (cusps, Agreement { reading: :seen(2), revision: 3 })
  expect in_force([]).is_empty()
  expect in_force(revisions[..2]) == Map.of_pairs([first, second])
  expect in_force(revisions[..3]) == Map.of_pairs([second, third])
  expect in_force(revisions) == Map.of_pairs([second])
}

test "an agreed reading is the merged one, whoever gave it, and has no alternatives" (
  reading: Reading,
) {
  column: Votes = [[:seen(1), :seen(1), :seen(1)], [:seen(1), :seen(1), :seen(2)]]
  analysis = analyze(settle([column, column], in_force([agreeing(cusps, reading)])), 2)
  expect analysis.columns == [[:seen(1), reading], [:seen(1), :seen(1)]]
  expect analysis.trials.map(trial => trial.alternative.feature) == [fusion.feature]
}
