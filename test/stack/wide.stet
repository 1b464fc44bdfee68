// test/stack.sh measures the stack that this takes. A buffer of records would hardly show with
// small ones, so these are a kilobyte each.
import blocksort

pub data Wide { key: Int, rest: [Int; 127] }

export fn by_key(edit records: [Wide]) { blocksort.sort_by(edit records, record => record.key) }
