// The whole of the broker's state: who has been promised how much of the pool.

pub const max_pool_pages = 1 << 24  // 64 GiB

pub type Pages = Int where 0 <= it <= max_pool_pages
pub type Allowance = Int where 1 <= it <= max_pool_pages
pub type ReaderId = Int

// Why a client can't have the allowance that it asked for.
pub table Refusal     | code: Str {
  allowance_too_large | "allowance-too-large"
  pool_exhausted      | "pool-exhausted"
}

pub type Broker {
  pub readonly pool_pages: Pages,
  max_allowance: Pages,
  allowances: Map<ReaderId, Allowance> = Map(),
  last_id: ReaderId = 0,
}
  // No page is promised twice.
  claim @allowances.values().sum() <= @pool_pages

pub fn Broker.new(pool_pages: Pages, max_allowance: Pages) -> Broker {
  Broker { pool_pages, max_allowance }
}

pub fn Broker.subscribe(edit self, allowance: Allowance) -> ReaderId fails Refusal {
  if allowance > @max_allowance { fail Refusal.allowance_too_large }
  if @allowances.values().sum() + allowance > @pool_pages { fail Refusal.pool_exhausted }
  @last_id += 1
  @allowances[@last_id] = allowance
  @last_id
}

// It's safe to call this for a reader that has already left.
pub fn Broker.leave(edit self, id: ReaderId) { @allowances.swap_remove(id) }
