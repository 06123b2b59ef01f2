// Shares out the memory cap. The search can only count what it holds, but memory that's been freed
// isn't always given back to the system, and each thread keeps some to itself.

pub type Mebibytes = Int where 16 <= it <= 1 << 32, "has to be from 16 to 4294967296"

// How much the search may count, and the most threads that the rest of the cap has room for.
// Neither depends on the machine, so a search gives up at the same point on any of them.
pub data Budget { search_bytes: Size, threads: Int }

// This is for the program's code and tables, and its first few threads.
const fixed_bytes = 12 << 20
const first_threads = 4

// A thread has been measured at 2.5 MiB.
const bytes_per_thread = 3 << 20
const mebibytes_per_thread = 64

pub fn Budget.within(cap: Mebibytes) -> Budget {
  // However many threads there are, a sixteenth is left over for the lists that have been outgrown.
  claim result.threads >= first_threads
  claim fixed_bytes
      + (result.threads - first_threads) * bytes_per_thread
      + result.search_bytes * 17 / 16
    <= cap << 20

  Budget {
    search_bytes: ((cap << 20) - fixed_bytes) * 7 / 8,
    threads: max(first_threads, cap / mebibytes_per_thread),
  }
}

expect Budget.within(20) == Budget { search_bytes: 7 << 20, threads: 4 }
expect Budget.within(1024).threads == 16
