// Closing a study, and getting its result whatever fails.
import tasks
import server/scenarios { set_disk_fault, wait }
import /src/main { with_server }
import ./examples { create_whales, usual_rows, usual_tree }
import ./steps { add_researcher, await_result, close, recruit, score, score_all, sign_up }

test "closing ends the scoring, reveals the names and gives a tree" with scenarios {
  with_server(() => {
    olga = sign_up("olga")
    study = create_whales(olga)
    ann = recruit(olga, study, "ann")
    expect close(olga, study).contains("no_scores")
    score_all(ann, study, usual_rows)
    expect close(ann, study).status() == 403
    expect olga.get("{study.path}/result").contains("not_closed")
    expect close(olga, study).status() == 202

    result = await_result(ann, study)
    expect result.text_at("tree.newick") == usual_tree and result.int_at("tree.changes") == 4
    expect result.int_at("shortest_trees") == 1 and result.json_at("some_trees_dropped") == "false"
    expect result.text_at("consensus") == usual_tree
    last = result.int_at("trees_found") - 1
    expect ann.get("{study.path}/result/trees/{last}").int_at("changes") == 5
    expect ann.get("{study.path}/result/trees/{last + 1}").status() == 404
    expect ann.get(study.path).text_at("key.0.name") == "Indohyus"

    _ = sign_up("bo")
    expect score(ann, study, 0, "111").status() == 409
    expect add_researcher(olga, study, "bo").status() == 409
    expect olga.delete("{study.path}/researchers/ann").status() == 409
    expect close(olga, study).status() == 409
  })
}

test "a score that races with closing is either counted or refused" with scenarios {
  with_server(() => {
    olga = sign_up("olga")
    study = create_whales(olga)
    ann = recruit(olga, study, "ann")
    _ = score(ann, study, 0, "000")
    statuses = simulate(only: [], () => tasks.map_index(3, i => {
      if i == 0 { score(ann, study, 1, "111").status() } else { close(olga, study).status() }
    }))

    expect statuses[1..].sorted() == [202, 409]
    changes = await_result(olga, study).int_at("tree.changes")
    expect (statuses[0] == 204 and changes == 3) or (statuses[0] == 409 and changes == 0)
  })
}

test "whatever fails, a closed study gets its result" with scenarios {
  with_server(() => {
    olga = sign_up("olga")
    study = create_whales(olga)
    score_all(recruit(olga, study, "ann"), study, usual_rows)
    reply = simulate(() => {
      sent = close(olga, study)
      wait(5s)
      sent
    })

    if olga.get(study.path).text_at("status") == "open" {
      expect reply.end is not :status(202)
      expect close(olga, study).status() == 202
    }

    expect await_result(olga, study).text_at("tree.newick") == usual_tree
  })
}

test "a closed study gets its result after the disk has been full for days" with scenarios {
  with_server(() => {
    olga = sign_up("olga")
    study = create_whales(olga)
    score_all(recruit(olga, study, "ann"), study, usual_rows)

    // The closing is saved, and the result can't be.
    set_disk_fault(:error_after(1))
    expect close(olga, study).status() == 202
    set_disk_fault(:full)
    wait(120h)
    expect olga.get(study.path).text_at("status") == "analyzing"

    set_disk_fault(:ok)
    expect await_result(olga, study).text_at("tree.newick") == usual_tree
  })
}
