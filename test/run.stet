// This has few specimens and revisions, so that it's quick on an unoptimized build too.
// slow/largest.stet has the most that a study can.
import ./large_study

fn main() { large_study.run(specimen_count: 12, revision_count: 3) }
