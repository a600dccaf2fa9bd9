// Keeps a worker for each core from one piece of a job to the next, for skim.stet and relay.stet.
must only panic explicitly

// Both have a part that's done in turns, which keeps about this many cores busy. When they skim,
// their phrases also have to fit in one book.
pub const max_cores = 4

pub type Core = Int where 0 <= it < max_cores

// Each core keeps to its own worker, which is then in its caches.
pub type IdleWorkers<W> { by_core: [W?; max_cores] = [none; max_cores] }

pub fn IdleWorkers.new<W>() -> IdleWorkers<W> { IdleWorkers {} }

// Returns none if the core has had no worker yet.
pub fn IdleWorkers.borrow<W>(edit self, core: Core) -> W? { @by_core[core].take() }

pub fn IdleWorkers.give_back<W>(edit self, core: Core, take worker: W) { @by_core[core] = worker }
