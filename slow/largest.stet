// The largest study that the limits allow, with all 20 revisions. It takes about 13 minutes, and
// needs an optimized build. Run it in an empty folder, with the server's path in PROGRAM, a free
// port in PORT, and that port's address in URL.
import /test/large_study

fn main() { large_study.run(specimen_count: 150, revision_count: 20) }
