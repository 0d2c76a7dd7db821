import ./design { Feature }
import ./sheets { Sheet }

test "the analysis of a study that was deleted meanwhile isn't saved" {
  feature = Feature { name: "cusps", bone: "molar", states: ["absent", "present"] }
  notebook: Notebook = [Sheet { readings: [:seen(1)] }, Sheet { readings: [:seen(2)] }]
  report = report_on([notebook], Map(), [], [feature], ["Indohyus", "Dorudon"])
  var state = State {}, tx = saved_state.fake_tx("", Moment.epoch())
  save(edit state, edit tx, "gone", Analyzed { revision: each(0, 1), report: Frozen.of(report) })
  expect state.outcomes.size() == 0 and state.trees.size() == 0 and state.findings.size() == 0
}
