import server/owned

pub const max_page_size = 200

// Reads a list's `after` and `limit` from the query string.
pub type Paging = owned.Wanted<max_page_size>
