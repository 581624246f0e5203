// How many members a search gives at once.
pub const most_matches = 10
