// Queries that are misspelled or repeat a name.
import random
import server/scenarios
import /src/main { with_server }
import ./examples { Example, example_matrix, finished_example, finished_skulls, open_example }
import ./replies { refused_field }
import ./steps { agreeing, download, finish, matrix_of, revised, sign_up }

test "a misspelled query is refused, and doesn't get the blind result's answer" with scenarios {
  with_server(() => {
    Example { olga, ann, study, .. } = finished_example()
    _ = revised(olga, study, [agreeing(study, 3, "cusps", :state("present"))])
    for client in [ann, sign_up("eve")] {
      for (route, name) in [
        ("matrix?revison=1", "revison"),
        ("matrix?Researcher=ann", "Researcher"),
        ("result?researcher=ann", "researcher"),
        ("result/trees/0?revision=1&x=1&y=2", "x"),
      ] {
        expect refused_field(client.get("{study.path}/{route}")) == name
      }
    }

    expect matrix_of(ann, study, "?revision=1") == example_matrix(`1{01}`)
    expect matrix_of(ann, study, "?researcher=ann") == example_matrix("11")
  })
}

// Each is a query's name as it's sent, and as it reads.
const query_names = [
  ("revision", "revision"),
  ("%72evision", "revision"),
  ("researcher", "researcher"),
  ("Revision", "Revision"),
  ("revisions", "revisions"),
  ("rev", "rev"),
  ("revision+", "revision "),
  ("revision%5B%5D", "revision[]"),
  ("r%C3%A9vision", "révision"),
  ("id", "id"),
  ("limit", "limit"),
]

test "a result or a matrix is refused first for the first query name that it doesn't take" (
  seed: u64,
) with scenarios {
  with_server(() => {
    var rng = random.new(seed)
    Example { olga, ann, study, .. } = open_example()
    if rng.below(2) == 0 { finish(olga, study) }
    clients = [olga, ann, sign_up("eve")]
    specimen = "result/specimens/{study.codes[0]}"
    routes = ["matrix", "result", "result/trees/0", "result/trees/one", "result/specimens/x"]
    for route in routes[..] + [specimen[..]] {
      for client in clients {
        names = List.filled_by(rng.between(1, 3), _ => query_names[rng.below(query_names.size)])
        query = names.map(it => it.0 + ["=0", "=7", "=ann", "=", ""][rng.below(5)]).join("&")
        reply = client.get("{study.path}/{route}?{query}")
        taken: List<Str> = if route == "matrix" { ["revision", "researcher"] } else { ["revision"] }
        if names.first_where(it => not taken.has(it.1)) is some((_, name)) {
          expect refused_field(reply) == name
        }
      }
    }
  })
}

test "a query name that's given twice is refused" with scenarios {
  with_server(() => {
    olga = sign_up("olga")
    study = finished_skulls(olga)
    _ = revised(olga, study, [agreeing(study, 3, "f1", :state("0"))])
    expect refused_field(olga.get("{study.path}/result?revision=1&revision=0")) == "revision"
    expect refused_field(download(olga, study, "?researcher=ann&researcher=bo")) == "researcher"
  })
}

test "a study and its record of revisions are shown whatever the query is" with scenarios {
  with_server(() => {
    olga = sign_up("olga")
    study = finished_skulls(olga)
    _ = revised(olga, study, [agreeing(study, 3, "f1", :state("0"))])
    for route in ["", "/revisions"] {
      reply = olga.get("{study.path}{route}?x=1")
      expect reply.status() == 200 and reply.body == olga.get("{study.path}{route}").body
    }
  })
}
