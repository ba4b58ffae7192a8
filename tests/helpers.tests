// The helpers that only a test can call. Those in mappers.stet also serve threads.stet.
import floormap { Mapper, Scan, Settings }
import ./mappers { merged_in_batches }

// Has the test run twice: with the scans merged as one batch, and with them merged one at a time.
pub fn merged_whole_and_singly(scans: [Scan], settings: Settings) -> Mapper {
  merged_in_batches(scans, each(scans.size, 1), settings)
}
