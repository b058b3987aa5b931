// Where a file's bytes come from.

import io
import parallel

// Anything that can be read at an offset. An open file is a source, and a type of your own can be,
// such as one that makes HTTP range requests.
pub trait Source {
  type Failure

  // The source gets its bytes in pages of this size, whatever it's asked for. Pieces that are less
  // than a page apart are asked for in one call, which touches no page that they wouldn't have.
  // Whoever opens the source can choose another size.
  const page_size: Size = 1

  // Returns exactly `size` bytes from offset `at`, or none if the source ends first. A damaged file
  // can ask for any size, so don't allocate it before you know that it's there.
  read_range(self, at: Size, size: Size) -> List<u8>? fails Self.Failure

  // Returns what `read_range` does for each offset and size, and also runs the job. A file does
  // both at once. Your own source doesn't have to write this.
  read_ranges_during<J: Job>(self, ranges: [(Size, Size)], edit job: J) -> List<List<u8>?>
      fails Self.Failure {
    job.run()
    ranges.map(((at, size)) => @read_range(at, size))
  }
}

// Work that can go on while a source is being read.
pub trait Job { pure run(edit self) }

pub data InMemory { bytes: List<u8> }

pub InMemory is Source {
  fn read_range(self, at: Size, size: Size) -> List<u8>? {
    (try @bytes.slice(at, at + size)).list()
  }
}

pub io.File is Source {
  fn read_range(self, at: Size, size: Size) -> List<u8>? fails io.Error uses files.read {
    @read_exact(at, size)
  }

  fn read_ranges_during<J: Job>(self, ranges: [(Size, Size)], edit job: J) -> List<List<u8>?>
      fails io.Error uses files.read {
    parallel.both_complete(
      () => ranges.map(((at, size)) => @read_exact(at, size)),
      () => job.run(),
    ).0
  }
}
