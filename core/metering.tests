// Sources that tell the tests what they're asked for.

import ./source { Source }

pub data Read { start: Int, end: Int }

pub port Meter {
  record(read: Read)
}

pub shared type Counter { pub reads: List<Read> = [] }

pub Counter is Meter {
  fn record(edit self, read: Read) { @reads.push(read) }
}

// A source that doesn't set a page size.
pub data Exact { file: List<u8> }

pub Exact is Source {
  fn read_range(self, at: Size, size: Size) -> List<u8>? { metered(@file, at, size) }
}

// Its pages are so small that a small map has many.
pub data Paged { file: List<u8> }

pub Paged is Source {
  page_size = 8

  fn read_range(self, at: Size, size: Size) -> List<u8>? { metered(@file, at, size) }
}

fn metered(file: [u8], at: Size, size: Size) -> List<u8>? {
  Meter.record(Read { start: at, end: at + size })
  (try file.slice(at, at + size)).list()
}

// Returns the numbers of the pages that these reads touch.
pub fn pages_of(reads: [Read], page_size: Int) -> Set<Int> {
  var pages = Set<Int>()
  for read in reads {
    for page in read.start / page_size..read.end.ceil_div(page_size) { pages.add(page) }
  }

  pages
}
