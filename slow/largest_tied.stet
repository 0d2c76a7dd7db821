// The largest study, with scores under which every tree ties, so that the consensus has the most
// moves to consider. Run it as slow/largest.stet says.
import /test/large_study

fn main() {
  large_study.run(specimen_count: 150, revision_count: 20, is_all_tied: true)
}
