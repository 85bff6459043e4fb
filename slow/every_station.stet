// Installs a station at every site, which takes over a minute. Choosing a site is slowest about
// halfway through. Run it in an empty folder, with the built server's path in PROGRAM, a free port
// in PORT and that port's address in URL.
import /test/run

fn main() { run.deploy(run.site_count) }
