// The server's own tests are in scenes/, with a file for each subject. They run the real server on
// a simulated network, disk and clock.
import server/scenarios

pub fn with_server(scenario: fn()) { scenarios.run(main, scenario) }
