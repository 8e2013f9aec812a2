// The places on the map are numbered. The first two aren't in the log: every session comes from
// `start` and goes to `ending`. The log's own steps follow them.
pub type Place = Size
pub const start = 0
pub const ending = 1
pub const first_step = 2
