// What the scenes read from a reply.
import json
import server/scenarios { Reply }
import /src/disputes { DisputeView }
import /src/results
import /src/samples
import /src/sheets { Score }

pub fn is_refusal(reply: Reply, status: Int, code: Str) -> Bool {
  reply.status() == status and reply.text_at("error") == code
}

pub fn refused_field(reply: Reply) -> Text {
  expect reply.status() == 400
  reply.text_at("field")
}

// Returns how many trees tie, and their changes.
pub fn shortest_in(result: Reply) -> (Int, Int) {
  (result.int_at("shortest_trees"), result.int_at("tree.changes"))
}

pub fn bones_in(result: Reply) -> List<Text> {
  json.decode<List<results.BoneView>>(result.json_at("bones"))
    .map(it => "{it.specimen}'s {it.bone}: {it.features.join(", ")}")
}

pub fn disputes_in(specimen: Reply) -> List<DisputeView> {
  json.decode<List<DisputeView>>(specimen.json_at("disputes"))
}

pub fn ruled_out_by(dispute: DisputeView) -> List<(Score, Size?)> {
  dispute.alternatives.map(it => (it.reading, it.rules_out))
}

// Returns the consensus's groups as letters, apart from the whole tree and all but A.
pub fn groups_shown(result: Reply) -> List<Text> {
  groups = samples.groups_in(result.text_at("consensus")).keys().sorted_by(group => group.size)
  groups[..groups.size - 2].map(group => group.utf8_lossy())
}

pub fn gained_and_lost(result: Reply) -> (Text, Text) {
  (result.json_at("groups_gained"), result.json_at("groups_lost"))
}
