import extra/data_table { Query }

// A short table is drawn whole, as one page, so that all of it is there to print or to tab through.
pub const every_row = Query { page_size: 100_000 }
