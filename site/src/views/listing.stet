import extra/data_table { Query }

// One page that has every row. A table without pages would give all its columns one fixed width.
pub fn all_rows(count: Int) -> Query { Query { page_size: max(1, count) } }
