// Starts the built server on data from before `joint_disputes`, when a name could have a line break
// and M1 and m1 were one bone. There, Olga has README.md's example twice, with such a character in
// every kind of name. One study is finished and has a revision. In the other, Bo has yet to score
// Dorudon.
import json
import web
import ./running { await_result, close, log_in, revise, save_scores, Scores }
import ./upgrading

const old_data = embed "before_joint_disputes/data/"
const finished = "06649cecf17d881591ee4f0dae6f6d80"
const finished_dorudon = "MLJKXL"
const still_open = "06649cecf23cf054511d0c1496d5c556"
const open_dorudon = "PFFTMR"

// The old program's replies for the finished study.
const old_result: [u8] = embed "before_joint_disputes/result.json"
const old_revised_result: [u8] = embed "before_joint_disputes/revised_result.json"

const both_bones: List<Text> = ["M1\u{9f}", "m1\u{9f}"]

fn main() {
  upgrading.run(old_data, check_finished, check_revised, check_still_open)
}

fn check_finished(olga: web.Client) {
  for revision, old in [old_result, old_revised_result] {
    result = olga.get_json<json.Tree>("/studies/{finished}/result?revision={revision}")
    if result != json.decode<json.Tree>(old) { panic("an old result has changed") }
  }

  title = olga.get_json<json.Tree>("/studies/{finished}").at("title").text()
  record = olga.get_json<json.Tree>("/studies/{finished}/revisions")
  note = record.at("revisions").item(0).at("note").text()
  if title != "Early\u{2029}whales" or note != "Exam\u{2028}ined" { panic("a name has changed") }
}

fn check_revised(olga: web.Client) {
  body = `{"note":"Examined","withdraw":[{"code":"CODE","feature":"cusps"}]}`
  revise(olga, finished, 2, body.replace("CODE", finished_dorudon))
  check_new_result(olga, "/studies/{finished}/result?revision=2", both_bones)
}

fn check_new_result(olga: web.Client, path: Url, bones: [Text]) {
  result = olga.get_json<json.Tree>(path)
  if result.at("bones").items().map(bone => bone.at("bone").text()) != bones {
    panic("the bones are wrong")
  }

  if result.at("joint_disputes").items().count() != 0 { panic("a joint dispute is wrong") }
}

fn check_still_open(olga: web.Client) {
  scores: Scores = Map.of_pairs([("cusps", :state("absent")), ("fu\u{85}sion", :state("fused"))])
  save_scores(log_in("bo"), still_open, open_dorudon, scores)
  close(olga, still_open)
  await_result(olga, still_open)
  check_new_result(olga, "/studies/{still_open}/result", both_bones)

  body = `{"note":"Seen","agree":[{"code":"CODE","feature":"fu\u0085sion","score":{"state":"loo\u007fse"}}]}`
  revise(olga, still_open, 1, body.replace("CODE", open_dorudon))
  check_new_result(olga, "/studies/{still_open}/result?revision=1", [])

  matrix = olga.request("/studies/{still_open}/matrix?revision=1", web.Request {}).body
  for line in [
    "2 'fu\u{85}sion' / 'fused' 'loo\u{7f}se';",
    "'Indo\u{2028}hyus' 00",
    `'Dorudon' {01}1`,
  ] {
    if not matrix.contains("\n{line}\n") { panic("the matrix is wrong") }
  }
}
