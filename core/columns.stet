// A study's columns as sites, which clades are scored by. Nothing here is built.

import ./clades { Clade, Site }
import ./study { Column }

pub spec fn site_of(column: Column) -> Site {
  Site { count: column.values.size, prices: :listed(column.table.costs), observed: column.observed }
}

pub spec fn columns_score(columns: [Column], clade: Clade) -> Int {
  columns.sum(column => site_of(column).least(clade))
}

pub proof fn is_a_valid_site(column: Column, count: Int) {
  require count >= column.values.size

  spec site = Site { ..site_of(column), count }

  claim site.is_valid()
}
