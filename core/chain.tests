type Step = add | remove(u8)

// `head_start` makes some of the chains long ones.
test "each version that's left is found at each moment that it shows in" (
  head_start: u8,
  steps: List<Step>,
) {
  // Each version's place is the moment that it was written.
  var chain = Chain.new(), now: Size = 0, retired = List<Size>()
  for step in List.filled(head_start % 40, Step.add) + steps {
    match step {
      :add => {
        replaced = chain.add(now + 2, u32(now + 2))
        expect replaced == if now > 0 { some(now) } else { none }
        if now > 0 { retired.push(now) }
        now += 2
      }
      :remove(pick) => if not retired.is_empty() {
        written_at = retired.remove(Int(pick) % retired.size)
        expect Int(chain.remove(written_at)) == written_at
      }
    }

    for written_at in retired {
      for moment in written_at..written_at + 2 { expect chain.find(moment) == u32(written_at) }
    }

    expect chain.find(now) == if now > 0 { some(u32(now)) } else { none }
    expect chain.find(1) is none

    // What has been removed never takes more memory than what's left.
    expect chain.older.size <= 2 * retired.size
  }
}
