type Step = add | remove(u8)

test "each version that's left is found at each moment that it shows in" (steps: List<Step>) {
  // Each version's slot is the moment that it was written.
  var index = Index.new(2), now: Size = 0, retired = List<Retired>()
  for step in steps {
    match step {
      :add => {
        now += 2
        if index.add(1, now, Slot(now)) is some(version) { retired.push(version) }
      }
      :remove(pick) => if not retired.is_empty() {
        version = retired.remove(Int(pick) % retired.size)
        expect Int(index.remove(version)) == version.written_at
      }
    }

    for version in retired {
      expect version.replaced_at == version.written_at + 2
      for moment in version.written_at..version.replaced_at {
        expect index.find(1, moment) == Slot(version.written_at)
      }
    }

    expect index.find(1, now) == if now > 0 { some(Slot(now)) } else { none }
    expect index.find(1, 1) is none and index.find(0, now) is none

    // What has been removed never takes more memory than what's left.
    expect index.chains[1].older.size <= 2 * retired.size
  }
}
