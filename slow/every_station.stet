// Installs a station at every site, which took 26 seconds on one machine and 44 on another. That's
// too near a minute to run beside the gate's scripts. Choosing a site is slowest about halfway
// through. Run it in an empty folder, with the built server's path in PROGRAM, a free port in PORT
// and that port's address in URL.
import /test/harness
import /test/many_stations

fn main() { many_stations.install_and_restart(harness.site_count) }
