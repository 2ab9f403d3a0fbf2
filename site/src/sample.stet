// An invented year of trade, in which each of four buyers has a different story.
import ./records { Records }
import ./sheets { Sheets }

const places: [u8] = embed "sample/places.csv"
const shipments: [u8] = embed "sample/shipments.csv"

pub fn sample_records() -> Records {
  given = Sheets { places: places.utf8_lossy(), shipments: shipments.utf8_lossy() }
  given.records() catch _ { panic("a test reads the sample") }
}
