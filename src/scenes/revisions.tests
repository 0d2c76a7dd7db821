// Making a revision: its record, its refusals, and what happens when things fail or race.
import json
import tasks
import server/scenarios { TestClient, kill, set_disk_fault, start, wait }
import /src/entries { AgreeEntry, WithdrawEntry }
import /src/main { with_server }
import /src/revisions { RevisionView }
import /src/sheets { Score }
import ./examples { create_whales, Example, finished_example, finished_skulls }
import ./replies { is_refusal, refused_field, shortest_in }
import ./steps {
  agreeing, await_revisions, close, log_in, matrix_of, record_of, recruit, revise, revised, score,
  Setup, sign_up, specimen_result, statuses_of, whole_result, with_result_held_up, withdrawing,
}

test "the team sees each revision in the record, with its note and entries" with scenarios {
  with_server(() => {
    Example { olga, ann, study, .. } = finished_example()
    cusps = agreeing(study, 3, "cusps", :state("present"))
    started = revise(olga, study, [cusps], note: "Examined on 9 January")
    expect started.status() == 202 and started.body == `{"revision":1,"status":"analyzing"}`
    await_revisions(ann, study)
    expect ann.get("{study.path}/revisions").body
      == `{"revisions":[{"revision":1,"status":"finished","note":"Examined on 9 January","agree":[`
        + `{"code":"CODE","feature":"cusps","score":{"state":"present"}}],"withdraw":[]}]}`.replace(
          "CODE",
          study.codes[3],
        )

    fusion = agreeing(study, 3, "fusion", :uncertain(["fused", "loose"]))
    expect revise(olga, study, [fusion, cusps], note: "Second").int_at("revision") == 2
    await_revisions(ann, study)
    withdrawn = [withdrawing(study, 3, "cusps"), withdrawing(study, 3, "fusion")]
    expect revise(olga, study, [], withdrawn, note: "Third").int_at("revision") == 3
    await_revisions(ann, study)
    expect record_of(ann, study)[1..] == [
      RevisionView {
        revision: 2,
        status: :finished,
        note: "Second",
        agree: [fusion, cusps],
        withdraw: [],
      },
      RevisionView {
        revision: 3,
        status: :finished,
        note: "Third",
        agree: [],
        withdraw: withdrawn,
      },
    ]

    expect sign_up("eve").get("{study.path}/revisions").status() == 404
  })
}

test "an uncertain score is recorded with each state once, in the feature's order" with scenarios {
  with_server(() => {
    olga = sign_up("olga")
    study = finished_skulls(olga)
    _ = revised(olga, study, [agreeing(study, 3, "f1", :uncertain(["2", "0", "2"]))])
    expect record_of(olga, study)[0].agree == [agreeing(study, 3, "f1", :uncertain(["0", "2"]))]
    expect matrix_of(olga, study, "?revision=1").lines().has(`'D' {02}{01}`)
  })
}

test "a revision with a wrong entry is refused, and nothing of it is saved" with scenarios {
  with_server(() => {
    Example { olga, study, .. } = finished_example()
    cusps = agreeing(study, 3, "cusps", :state("present"))
    expect revise(olga, study, []).status() == 400
    expect revise(olga, study, List.filled(1001, cusps)).contains("1 to 1,000 entries")
    expect refused_field(revise(olga, study, [cusps], note: "")) == "note"
    expect refused_field(revise(olga, study, [], [withdrawing(study, 3, "fusion")]))
      == "withdraw[0]"
    for wrong in [
      cusps,
      agreeing(study, 0, "cusps", :state("absent")),
      agreeing(study, 3, "fusion", :state("huge")),
      agreeing(study, 3, "fusion", :uncertain(["loose", "loose"])),
      agreeing(study, 3, "Fusion", :missing),
      AgreeEntry { code: "Dorudon", feature: "fusion", score: :missing },
    ] {
      expect refused_field(revise(olga, study, [cusps, wrong])) == "agree[1]"
    }

    expect refused_field(revise(olga, study, [agreeing(study, 3, "cusps", :state("huge"))]))
      == "agree[0]"
    expect record_of(olga, study).is_empty()
    expect statuses_of(olga, study, 1) == [404, 404, 404]
      and statuses_of(olga, study, -1) == [404, 404, 404]

    _ = revise(olga, study, [cusps])
    await_revisions(olga, study)
    withdrawn = withdrawing(study, 3, "cusps")
    expect refused_field(revise(olga, study, [cusps], [withdrawn])) == "withdraw[0]"
    for wrong in [
      withdrawn,
      withdrawing(study, 3, "roots"),
      WithdrawEntry { ..withdrawn, code: "" },
    ] {
      expect refused_field(revise(olga, study, [], [withdrawn, wrong])) == "withdraw[1]"
    }

    expect revise(olga, study, [], [withdrawn]).int_at("revision") == 2
    await_revisions(olga, study)
    expect refused_field(revise(olga, study, [], [withdrawn])) == "withdraw[0]"
  })
}

test "a revision's form is checked before who sent it, and its entries after" with scenarios {
  with_server(() => {
    olga = sign_up("olga")
    study = finished_skulls(olga)
    (ann, eve) = (log_in("ann"), sign_up("eve"))
    for client in [olga, ann, eve] { expect revise(client, study, []).status() == 400 }

    unknown = [AgreeEntry { code: "NOSUCH", feature: "f1", score: :state("0") }]
    expect refused_field(revise(olga, study, unknown)) == "agree[0]"
    expect is_refusal(revise(ann, study, unknown), 403, "not_organizer")
    expect revise(eve, study, unknown).status() == 404
  })
}

test "only the organizer revises a study, once it's closed, and up to 20 times" with scenarios {
  with_server(() => {
    Example { olga, ann, study, .. } = finished_example()
    cusps = agreeing(study, 3, "cusps", :state("present"))
    expect is_refusal(revise(ann, study, [cusps]), 403, "not_organizer")
    expect revise(sign_up("eve"), study, [cusps]).status() == 404

    open = create_whales(olga)
    expect is_refusal(revise(olga, open, [agreeing(open, 3, "cusps", :missing)]), 409, "not_closed")
    expect record_of(olga, open).is_empty() and statuses_of(olga, open, 1) == [404, 404, 404]

    for number in 1..=20 {
      expect revise(olga, study, [cusps]).int_at("revision") == number
      await_revisions(olga, study)
    }

    expect is_refusal(revise(olga, study, [cusps]), 409, "too_many_revisions")
    expect record_of(ann, study).size == 20
  })
}

test "a study that's still being analyzed can't be revised" with scenarios {
  with_server(() => {
    olga = sign_up("olga")
    study = create_whales(olga)
    for (name, row) in [("ann", "000"), ("bo", "100")] {
      _ = score(recruit(olga, study, name), study, 0, row)
    }

    with_result_held_up(() => close(olga, study))
    expect is_refusal(
      revise(olga, study, [agreeing(study, 0, "cusps", :missing)]),
      409,
      "analyzing",
    )
    expect statuses_of(olga, study, 0) == [409, 409, 409]
      and statuses_of(olga, study, 1) == [404, 404, 404]
  })
}

test "an unfinished revision holds up only itself and the next, and outlasts a kill"
    with scenarios {
  with_server(() => {
    Example { olga, ann, study, .. } = finished_example()
    blind = whole_result(ann, study, "")
    cusps = agreeing(study, 3, "cusps", :state("present"))
    with_result_held_up(() => revise(olga, study, [cusps]))
    expect record_of(ann, study).map(it => it.status) == [:analyzing]
    expect is_refusal(ann.get("{study.path}/result?revision=1"), 409, "analyzing")
    expect statuses_of(ann, study, 1) == [409, 409, 409]
    expect is_refusal(revise(olga, study, [cusps]), 409, "analyzing")
    expect ann.get(study.path).text_at("status") == "finished"
    expect ann.get("/studies").text_at("studies.0.status") == "finished"
    expect whole_result(ann, study, "") == blind

    kill()
    set_disk_fault(:ok)
    start([])
    await_revisions(ann, study)
    expect shortest_in(ann.get("{study.path}/result?revision=1")) == (1, 2)
  })
}

test "whatever fails, a revision that was acknowledged gets its result" with scenarios {
  with_server(() => {
    Example { olga, study, .. } = finished_example()
    reply = simulate(() => {
      sent = revise(olga, study, [agreeing(study, 3, "cusps", :state("present"))])
      wait(5s)
      sent
    })

    await_revisions(olga, study)
    if record_of(olga, study).is_empty() {
      expect reply.end is not :status(202)
    } else {
      expect shortest_in(olga.get("{study.path}/result?revision=1")) == (1, 2)
    }
  })
}

test "revisions that race are each refused, or numbered and analyzed in turn" with scenarios {
  with_server(() => {
    Example { olga, study, .. } = finished_example()
    scores: List<Score> = [:state("absent"), :state("present"), :missing]
    replies = simulate(only: [], () => {
      tasks.map_index(3, i => revise(olga, study, [agreeing(study, 3, "cusps", scores[i])]))
    })

    await_revisions(olga, study)
    var numbers = List<Int>()
    for i, reply in replies {
      if is_refusal(reply, 409, "analyzing") { continue }
      number = reply.int_at("revision")
      shown = specimen_result(olga, study, 3, "?revision={number}")
      expect shown.json_at("merged.cusps") == json.encode(scores[i])
      numbers.push(number)
    }

    expect numbers.size > 0 and numbers.sorted() == record_of(olga, study).map(it => it.revision)
  })
}

fn check_deleted(olga: TestClient, study: Setup) {
  wait(1h)
  expect olga.get("{study.path}/revisions").status() == 404
  for revision in 0..=2 { expect statuses_of(olga, study, revision) == [404, 404, 404] }
  for name in ["revisions", "outcomes", "trees", "findings"] {
    expect scenarios.stored_rows(name).is_empty()
  }
}

test "a revision that's still being analyzed goes with its study" with scenarios {
  with_server(() => {
    Example { olga, study, .. } = finished_example()
    with_result_held_up(() => revise(olga, study, [agreeing(study, 3, "cusps", :missing)]))
    expect record_of(olga, study).map(it => it.status) == [:analyzing]
    set_disk_fault(:ok)
    expect olga.delete(study.path).status() == 204
    check_deleted(olga, study)
  })
}

test "a finished revision goes with its study, and so does one that races with the deletion"
    with scenarios {
  with_server(() => {
    Example { olga, study, .. } = finished_example()
    cusps = agreeing(study, 3, "cusps", :state("present"))
    _ = revised(olga, study, [cusps])
    expect not scenarios.stored_rows("revisions").is_empty()
    statuses = simulate(only: [], () => [
      revise(olga, study, [cusps]).status(),
      olga.delete(study.path).status(),
    ])
    expect statuses == [202, 204]
    check_deleted(olga, study)
  })
}
