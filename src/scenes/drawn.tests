// Runs drawn studies and revisions through the server, and compares each reply with
// src/model.tests.
import json
import random
import server/scenarios { TestClient }
import /src/entries { AgreeEntry, WithdrawEntry }
import /src/main { with_server }
import /src/model { Agreement, Columns, Notebook, parse_newick, Printed }
import /src/results
import /src/samples { Feature }
import /src/sheets { Score }
import ./examples { team_names }
import ./steps {
  agreeing, await_result, close, create_study, download, matrix_of, put_scores, recruit, revised,
  Setup, sign_up, specimen_result, withdrawing,
}

const odd_names: List<Text> = ["Dorudon", "UM_93", "O'Leary (a, b);", "''", "Ætiocetus [cf.]"]

// "Absent" isn't always the first state.
const odd_features: List<Feature> = [
  Feature { name: "cusps", bone: "molar", states: ["absent", "present"] },
  Feature { name: "fusion", bone: "sacrum", states: ["present", "absent"] },
  Feature { name: "roots", bone: "molar", states: ["one", "missing", "three"] },
  Feature { name: "involucrum", bone: "ear", states: ["thin", "absent", "thick"] },
]

// Leaves some features and specimens out, and scores some specimens twice.
fn score_at_random(
  edit rng: random.Rng,
  researcher: TestClient,
  study: Setup,
  names: [Text],
) -> Notebook {
  var notebook = Notebook()
  for at, name in names {
    for _ in 0..(if at == 0 { 1 } else { rng.between(0, 3) }) {
      var scores = Map<Text, Score>()
      for feature in odd_features {
        if scores.is_empty() or rng.below(6) != 0 {
          scores[feature.name] = model.random_score(edit rng, feature.states)
        }
      }

      expect put_scores(researcher, study, at, scores).status() == 204
      notebook[name] = scores
    }
  }

  notebook
}

fn check_matrix(text: Str, names: [Text], columns: Columns) {
  (features, rows) = model.parse_nexus(text)
  expect features == odd_features.map(it => (it.name, it.states))
  expect rows == names.map(name => (name, columns.map(column => column[name])))
}

// Returns the result's trees. `earlier` has those of the results before it.
fn check_result(
  client: TestClient,
  study: Setup,
  query: Str,
  sent: model.Study,
  earlier: [Printed],
) -> List<Printed> {
  result = client.get("{study.path}/result{query}")
  columns = sent.columns()
  check_matrix(matrix_of(client, study, query), sent.names, columns)
  trees = List.filled_by(result.int_at("trees_found"), number => {
    shown = client.get("{study.path}/result/trees/{number}{query}")
    tree = parse_newick(shown.text_at("newick"))
    expect tree.names().sorted() == sent.names.sorted()
    expect shown.int_at("changes") == sent.changes_on(tree, columns)
    tree
  })

  counts = trees.map(tree => sent.changes_on(tree, columns))
  expect parse_newick(result.text_at("tree.newick")) == trees[0]
  expect result.int_at("tree.changes") == counts[0] and counts.is_sorted()
  expect result.int_at("shortest_trees") == counts.count(count => count == counts[0])
  expect earlier.all(tree => counts[0] <= sent.changes_on(tree, columns))

  var disputes = List<model.Dispute>(), to_examine = List<(Text, Text, Text, Text)>()
  for at, name in sent.names {
    shown = specimen_result(client, study, at, query)
    expect shown.text_at("name") == name
    for i, feature in sent.features {
      expect shown.json_at("merged.{feature.name}") == json.encode(columns[i][name])
    }

    own = sent.disputes(name, trees)
    expect shown.json_at("disputes") == json.encode(own)
    for dispute in own.filter(it => it.worth_examining) {
      to_examine.push((name, study.codes[at], dispute.bone, dispute.feature))
    }

    disputes.append(own)
  }

  bones = json.decode<List<results.BoneView>>(result.json_at("bones"))
  listed = bones.flat_map(it => it.features.map(name => (it.specimen, it.code, it.bone, name)))
  expect listed.sorted() == to_examine.sorted()
  expect result.int_at("disputes") == disputes.size
  expect result.int_at("important_disputes") == disputes.count(it => it.important)
  expect result.int_at("disputes_to_examine") == to_examine.size
  expect result.json_at("joint_disputes") == json.encode(sent.joint_disputes(trees))
  trees
}

// Agrees some of the disputes and withdraws some of the agreements, and notes that in `sent`.
fn draw_entries(
  edit rng: random.Rng,
  study: Setup,
  edit sent: model.Study,
  revision: Int,
) -> (List<AgreeEntry>, List<WithdrawEntry>) {
  var agree = List<AgreeEntry>(), withdraw = List<WithdrawEntry>()
  for at, name in sent.names {
    for feature in sent.features {
      scores = sent.scores_for(name, feature.name).values()
      if scores.all(score => score == scores[0]) { continue }
      if rng.below(3) == 0 {
        score = model.random_score(edit rng, feature.states)
        agree.push(agreeing(study, at, feature.name, score))
        sent.agreed[(name, feature.name)] = Agreement { score, revision }
      } else if rng.below(2) == 0 and sent.agreed.swap_remove((name, feature.name)) is not none {
        withdraw.push(withdrawing(study, at, feature.name))
      }
    }
  }

  (agree, withdraw)
}

test "each count, verdict and bone is true of the scores sent and the trees printed" (seed: u64)
    with scenarios {
  set_time_limit(5m)
  with_server(() => {
    var rng = random.new(seed)
    names = rng.sample(odd_names, rng.between(4, 5))
    var sent = model.Study { names, features: odd_features }
    olga = sign_up("olga")
    study = create_study(olga, names.map(name => name[..]), odd_features)

    // Dee's scores don't count, since she's removed.
    _ = score_at_random(edit rng, recruit(olga, study, "dee"), study, names)
    for name in team_names[..rng.between(2, 3)] {
      sent.team[name] = score_at_random(edit rng, recruit(olga, study, name), study, names)
    }

    expect olga.delete("{study.path}/researchers/dee").status() == 204
    expect close(olga, study).status() == 202
    blind = await_result(olga, study)
    var earlier = check_result(olga, study, "", sent, [])

    for revision in 1..=rng.between(0, 3) {
      (agree, withdraw) = draw_entries(edit rng, study, edit sent, revision)
      if agree.is_empty() and withdraw.is_empty() { break }

      result = revised(olga, study, agree, withdraw)
      earlier.append(check_result(olga, study, "?revision={revision}", sent, earlier))
      expect result.int_at("agreed_disputes") == sent.agreed.size
      (now, was) = (result.text_at("consensus"), blind.text_at("consensus"))
      expect result.json_at("groups_gained") == json.encode(model.groups_only_in(now, was, names))
      expect result.json_at("groups_lost") == json.encode(model.groups_only_in(was, now, names))
    }

    expect download(olga, study, "?researcher=dee").status() == 404
    for researcher, _ in sent.team {
      matrix = matrix_of(olga, study, "?researcher={researcher}")
      check_matrix(matrix, names, sent.columns_of(researcher))
    }
  })
}
