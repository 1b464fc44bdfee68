// The records that the tests and some of the scripts sort.

// The serial number tells apart records with equal keys.
pub data Record { key: Int, serial: Int }

pub fn numbered(keys: [Int]) -> List<Record> {
  List.filled_by(keys.size, serial => Record { key: keys[serial], serial })
}
