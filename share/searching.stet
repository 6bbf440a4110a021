// The most characters in a search, since each of its words is looked for in every row. That's room
// for all of a report's words and its code.
pub const max_search = 250
