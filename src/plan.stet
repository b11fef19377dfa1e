// What the relay does to the streams of one run.

// One end of a run. It also names the direction in which that end sends.
pub type Side = client | server
