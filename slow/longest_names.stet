// Runs test/every_crew.stet with names of 64 letters, so that saving every trip takes more than the
// usual limits allow. It needs about 2 GB of memory and of disk, and is run as every_station.stet
// is.
import /test/every_crew

fn main() { every_crew.change_every_trip(i => "p{i}".pad_start(64, 'x')) }
