// Starts the built server on data that the program saved before it counted `rules_out`. There, Olga
// has README.md's example twice: one study is finished, and the other is scored but still open.
import json
import web
import ./running { await_result, close, revise }
import ./upgrading

const old_data = embed "before_rules_out/data/"
const finished = "0664972efe6c28a29d3c6ad58b94a9de"
const dorudon = "LFLV7D"
const still_open = "0664972f1d42b0e5532dedba5e83ca73"

// The old program's replies for the finished study, with `some_trees_dropped` added to Dorudon's.
const old_result: [u8] = embed "before_rules_out/result.json"
const old_dorudon: [u8] = embed "before_rules_out/dorudon.json"

// The finished study's merged matrix.
const old_matrix: [u8] = embed "before_rules_out/matrix.nex"

// The replies once Dorudon's cusps are agreed to be present.
const revised_result: [u8] = embed "before_rules_out/revised_result.json"
const revised_dorudon: [u8] = embed "before_rules_out/revised_dorudon.json"

fn main() {
  upgrading.run(old_data, check_finished, check_revised, check_still_open)
}

fn check_finished(olga: web.Client) {
  result = olga.get_json<json.Tree>("/studies/{finished}/result")
  if result != json.decode<json.Tree>(old_result) { panic("the old result has changed") }

  specimen = olga.get_json<json.Tree>("/studies/{finished}/result/specimens/{dorudon}")
  if specimen != json.decode<json.Tree>(old_dorudon) { panic("the old verdicts have changed") }

  check_matrix(olga, "/studies/{finished}/matrix", `{01}{01}`)
  check_matrix(olga, "/studies/{finished}/matrix?researcher=ann", "11")
}

// The study's matrices differ only in Dorudon's scores.
fn check_matrix(olga: web.Client, path: Url, scores: Str) {
  if olga.request(path, web.Request {}).body != old_matrix.replace(`{01}{01}`, scores) {
    panic("a matrix is wrong")
  }
}

fn check_revised(olga: web.Client) {
  body =
    `{"note":"Examined","agree":[{"code":"CODE","feature":"cusps","score":{"state":"present"}}]}`
  revise(olga, finished, 1, body.replace("CODE", dorudon))

  result = olga.get_json<json.Tree>("/studies/{finished}/result?revision=1")
  if result != json.decode<json.Tree>(revised_result) { panic("the revision's result is wrong") }

  specimen = olga.get_json<json.Tree>("/studies/{finished}/result/specimens/{dorudon}?revision=1")
  if specimen != json.decode<json.Tree>(revised_dorudon) {
    panic("the revision's verdicts are wrong")
  }

  check_matrix(olga, "/studies/{finished}/matrix?revision=1", `1{01}`)
}

fn check_still_open(olga: web.Client) {
  close(olga, still_open)
  await_result(olga, still_open)

  result = olga.get_json<json.Tree>("/studies/{still_open}/result")
  bones = result.at("bones").items().map(bone => bone.at("bone").text())
  if bones != ["molar", "sacrum"] { panic("a bone isn't listed") }
  if result.at("disputes_to_examine").int() != 2 or result.at("important_disputes").int() != 1 {
    panic("the disputes are miscounted")
  }

  code = result.at("bones").item(0).at("code").text()
  specimen = olga.get_json<json.Tree>("/studies/{still_open}/result/specimens/{code}")
  verdicts = specimen.at("disputes").items().map(dispute => {
    counts = dispute.at("alternatives").items().map(it => it.at("rules_out").int())
    (dispute.at("important").bool(), dispute.at("worth_examining").bool(), counts)
  })

  if verdicts != [(true, true, [2, 0]), (false, true, [2, 0])] { panic("a verdict is wrong") }
}
