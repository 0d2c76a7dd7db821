// A blind result's trees and consensus.
import server/scenarios { Reply }
import /src/main { with_server }
import ./examples { close_skulls, close_with_scores, create_whales, features_on, letters }
import ./replies { bones_in, disputes_in, groups_shown, ruled_out_by, shortest_in }
import ./steps { await_result, close, recruit, score_all, sign_up, specimen_result }

test "two specimens have just one tree, which no reading rules out" with scenarios {
  with_server(() => {
    olga = sign_up("olga")
    study = close_skulls(olga, ["0 1", "0 0"])
    result = await_result(olga, study)
    expect result.text_at("tree.newick") == "(A,B);" and result.text_at("consensus") == "(A,B);"
    expect result.int_at("tree.changes") == 0 and result.int_at("trees_found") == 1
    expect result.int_at("disputes") == 1 and bones_in(result).is_empty()

    [f1] = disputes_in(specimen_result(olga, study, 1)) else panic("B has a dispute")
    expect ruled_out_by(f1) == [(:state("1"), 0), (:state("0"), 0)]
    expect f1.alternatives.map(it => it.changes) == [1, 0]
    for number in ["1", "-1", "one"] {
      expect olga.get("{study.path}/result/trees/{number}").status() == 404
    }
  })
}

test "what's missing, uncertain or not scored doesn't count as absent" with scenarios {
  row = each("???", "~~~", "   ", "000")
  with_server(() => {
    olga = sign_up("olga")
    study = create_whales(olga)
    score_all(recruit(olga, study, "ann"), study, ["111", "111", row, "111", "111"])
    _ = close(olga, study)
    expect await_result(olga, study).int_at("tree.changes") == if row == "000" { 3 } else { 0 }
  })
}

test "the consensus doesn't pick between trees that tie" with scenarios {
  with_server(() => {
    olga = sign_up("olga")
    study = create_whales(olga)
    score_all(recruit(olga, study, "ann"), study, ["0  ", "0  ", "1  ", "1  ", "1  "])
    _ = close(olga, study)
    result = await_result(olga, study)
    expect result.int_at("shortest_trees") == 3
    group = result.text_at("consensus").trim_prefix("(Indohyus,(Pakicetus,(").trim_suffix(")));")
    expect group.split(',').list().sorted() == ["Basilosaurus", "Dorudon", "Rodhocetus"]
  })
}

test "the consensus lacks a group that an equally short tree lacks, though there's no room for it"
    with scenarios {
  set_time_limit(2m)
  with_server(() => {
    olga = sign_up("olga")
    scores = """
      0001000 0011000 0010010 1111011 0010100 0101011 1001101 0000101
      0110111 1110011 0100111 1011010 0110001 1011101 0100101
      """
    study = close_with_scores(olga, letters(15), features_on(List.filled(7, "skull")), [scores])
    result = await_result(olga, study)
    expect result.int_at("tree.changes") == 20 and result.json_at("some_trees_dropped") == "true"
    expect result.int_at("shortest_trees") == 500 and result.int_at("trees_found") == 1000
    expect result.text_at("consensus") == "(A,(B,C,E,D,J,F,M,G,N,H,O,K,I,L));"
    expect specimen_result(olga, study, 6).json_at("some_trees_dropped") == "true"
  })
}

// Returns the result for one researcher's scores, with the specimens in order, or else with the
// first one first and the rest backward.
fn result_in_either_order(scores: Str) -> Reply {
  rows = scores.words().list()
  listed = if each(false, true) { rows[..1] + rows[1..].reversed() } else { copy rows }
  olga = sign_up("olga")
  await_result(olga, close_skulls(olga, [listed.join(" ")]))
}

test "the shortest tree of a fragmentary study is found, in either order" with scenarios {
  set_time_limit(2m)
  with_server(() => {
    scores = "1200 0??? 0202 0010 0200 0??0 ?211 120? 000? 0002 00?0 ?00?"
    expect result_in_either_order(scores).int_at("tree.changes") == 6
  })
}

test "all the tied trees of a fragmentary study are found, in either order" with scenarios {
  set_time_limit(2m)
  with_server(() => {
    result = result_in_either_order("""
      000021202 ?00?0110? 00?2??0?0 0?0?1??20 0?00?1121 20100?002 ?????1?02 ?000??002 210000012 000000012
      """)
    expect shortest_in(result) == (135, 14) and groups_shown(result).is_empty()
  })
}

test "tied trees that are far from the first one found are counted, and can bring up a bone"
    with scenarios {
  set_time_limit(2m)
  with_server(() => {
    olga = sign_up("olga")
    scores = """
      110212020020002121021011 002111220201100210000211 102202121212121202100221
      101211100001102122021011 102111020220011201022021 220101112021100220121020
      120101110212020011202001 011101220112001100112201 102211110010001000211220
      110111020021022112220210 011202110220000000020110 110000021012121121201122
      """
    doubting = scores.replace("110212020020", "110012020020")
    result = await_result(olga, close_skulls(olga, [scores, scores, doubting]))
    expect shortest_in(result) == (11, 105) and groups_shown(result) == ["BCEFGHIKL"]
    expect bones_in(result) == ["A's skull: f4"]
  })
}
