part of buckets

// The record's bucket is among the `choices` from `low` on.
spec fn is_among<T: Any>(
  keys: [T],
  record: T,
  low: Int,
  choices: Int,
  before: fn(T, T) -> Bool,
) -> Bool {
  0 <= low < low + choices <= keys.size
    and (low == 0 or not before(record, keys[low]))
    and (low + choices == keys.size or before(record, keys[low + choices]))
}

spec fn is_bucket<T: Any>(keys: [T], record: T, bucket: Int, before: fn(T, T) -> Bool) -> Bool {
  is_among(keys, record, bucket, 1, before)
}

proof fn looking_in_one_bucket<T: Any>(
  keys: [T],
  record: T,
  bucket: Int,
  before: fn(T, T) -> Bool,
) {
  claim if is_order(before) and keys.sorted(before) and is_bucket(keys, record, bucket, before) {
    has_tie(keys, record, before) == are_tied(keys[bucket], record, before)
  }

  unfold is_order(before)
  unfold has_tie(keys, record, before)
}

// Looking at one more record adds it to the list, if it doesn't tie with its bucket's key.
proof fn listing<T: Any>(
  now: [u16],
  was: [u16],
  keys: [T],
  records: [T],
  at: Int,
  bucket: Int,
  before: fn(T, T) -> Bool,
) {
  require is_order(before), keys.sorted(before), 0 <= at < records.size
  require are_strangers(was, keys, records, at, before),
    is_bucket(keys, records[at], bucket, before)
  require now.size == was.size + Int(not are_tied(keys[bucket], records[at], before))
  require now[..was.size] == was, now.size == was.size or now[was.size] == at
  claim are_strangers(now, keys, records, at + 1, before)

  looking_in_one_bucket(keys, records[at], bucket, before)
  prove every i in 0..was.size { now[i] == was[i] }
}

proof fn ties_share_a_bucket<T: Any>(
  keys: [T],
  run: [T],
  buckets: [u16],
  before: fn(T, T) -> Bool,
) {
  require is_order(before), keys.sorted(before), buckets.size == run.size
  require every i in 0..run.size { is_bucket(keys, run[i], buckets[i], before) }
  claim every j in 0..run.size, i in 0..j {
    buckets[i] == buckets[j] or not are_tied(run[i], run[j], before)
  }

  unfold is_order(before)
}

// How many of the first `end` records are in this bucket.
spec fn count_in(buckets: [u16], bucket: Int, end: Int) -> Int {
  claim 0 <= result <= max(end, 0)

  if not (0 < end <= buckets.size) { return 0 }
  count_in(buckets, bucket, end - 1) + Int(buckets[end - 1] == bucket)
}

// How many of the first `end` records are in earlier buckets than this one.
spec fn count_below(buckets: [u16], bucket: Int, end: Int) -> Int {
  claim 0 <= result <= max(end, 0)

  if not (0 < end <= buckets.size) { return 0 }
  count_below(buckets, bucket, end - 1) + Int(buckets[end - 1] < bucket)
}

// Where a stable sort by bucket puts the record that's at `at`.
spec fn place_of(buckets: [u16], at: Int) -> Int {
  require 0 <= at < buckets.size

  count_below(buckets, buckets[at], buckets.size) + count_in(buckets, buckets[at], at)
}

proof fn counts_look_back(now: [u16], was: [u16], bucket: Int, end: Int) {
  require now.size == was.size, end <= now.size, every i in 0..end { now[i] == was[i] }
  claim count_in(now, bucket, end) == count_in(was, bucket, end)

  if end > 0 { counts_look_back(now, was, bucket, end - 1) }
}

proof fn counting_one(buckets: [u16], counts: [u16], at: Int, bucket: u16) {
  require 0 <= at < buckets.size, are_counts(counts, buckets, at)
  claim every each in 0..counts.size {
    count_in(buckets.with_item_at(at, bucket), each, at + 1) == counts[each] + Int(each == bucket)
  } by {
    counts_look_back(buckets.with_item_at(at, bucket), buckets, each, at)
  }
}

spec fn are_counts(counts: [u16], buckets: [u16], end: Int) -> Bool {
  every bucket in 0..counts.size { counts[bucket] == count_in(buckets, bucket, end) }
}

proof fn buckets_are_in_order(buckets: [u16], bucket: Int, later: Int, end: Int) {
  require 0 <= bucket < later

  spec through = count_below(buckets, bucket, end) + count_in(buckets, bucket, end)
  claim through <= count_below(buckets, later, end)
  claim through == count_below(buckets, bucket + 1, end), count_below(buckets, 0, end) == 0

  if 0 < end <= buckets.size { buckets_are_in_order(buckets, bucket, later, end - 1) }
}

proof fn counts_rise(buckets: [u16], at: Int, end: Int) {
  require 0 <= at < end <= buckets.size
  claim count_in(buckets, buckets[at], at) < count_in(buckets, buckets[at], end)

  if at < end - 1 { counts_rise(buckets, at, end - 1) }
}

proof fn places_are_in_order(buckets: [u16], i: Int, j: Int) {
  require 0 <= i < buckets.size, 0 <= j < buckets.size
  claim 0 <= place_of(buckets, i) < buckets.size
  claim if buckets[i] < buckets[j] or (buckets[i] == buckets[j] and i < j) {
    place_of(buckets, i) < place_of(buckets, j)
  }

  counts_rise(buckets, i, buckets.size)
  buckets_are_in_order(buckets, buckets[i], max(buckets[j], buckets[i] + 1), buckets.size)
  if i < j { counts_rise(buckets, i, j) }
}
