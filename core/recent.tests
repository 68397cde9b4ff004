type Sectors = Int where 1 <= it <= 6
type Limit = Int where 0 <= it <= 12

test "the recent writes are as many as fit, and at least one" (limit: Limit, sizes: List<Sectors>) {
  var recent = Recent.new(limit)
  for at, size in sizes {
    predicted = recent.horizon_after(size)
    recent.add(size)
    since = recent.since
    expect since == predicted.since
    expect since == at or sizes[since..at + 1].sum(each => Int(each)) <= limit
    expect since == 0 or sizes[since - 1..at + 1].sum(each => Int(each)) > limit
    expect since <= at
  }
}
