import random

// A chain beside the moments of its replaced versions. Each version's place is its moment too.
type Subject { now: Size = 0, retired: List<Size> = [] }

fn Subject.add(edit self, edit chains: Chains, id: Size) {
  replaced = chains.add(id, @now + 2, u32(@now + 2))
  expect replaced == if @now > 0 { some(@now) } else { none }
  if @now > 0 { @retired.push(@now) }
  @now += 2
}

fn Subject.remove(edit self, edit chains: Chains, id: Size, pick: Int) {
  if @retired.is_empty() { return }
  made_at = @retired.remove(pick % @retired.size)
  expect chains.remove(id, made_at) == u32(made_at)
}

fn Subject.check(self, chains: Chains, id: Size) {
  for made_at in @retired {
    for moment in made_at..made_at + 2 { expect chains.find(id, moment) == u32(made_at) }
  }

  expect chains.find(id, @now) == if @now > 0 { some(u32(@now)) } else { none }
  expect chains.find(id, 1) is none

  // What has been removed never takes more memory than what's left, and a block is a quarter full.
  expect chains.older(id).size <= 2 * @retired.size
  expect Int(chains.chains[id].block_size) <= 4 * @retired.size
}

type Step = add | remove(u8)

test "each version that's left is found at each moment that it shows in" (
  head_start: u8,
  steps: List<Step>,
) {
  var chains = Chains.sparse(2), subject = Subject {}
  for step in List.filled(head_start % 40, Step.add) + steps {
    match step {
      :add => subject.add(edit chains, 1)
      :remove(pick) => subject.remove(edit chains, 1, pick)
    }

    subject.check(chains, 1)
    expect chains.find(0, subject.now) is none
  }
}

test "chains that grow long and shrink again reuse each other's blocks" (seed: u32) {
  var chains = Chains.dense(3, 8), subjects = List.filled(3, Subject {}), rng = random.new(seed)
  for _ in 0..30 {
    (id, size) = (rng.below(3), rng.below(2) * rng.below(80))
    while subjects[id].retired.size != size {
      if subjects[id].retired.size < size {
        subjects[id].add(edit chains, id)
      } else {
        subjects[id].remove(edit chains, id, rng.below(256))
      }
    }

    for each_id, subject in subjects { subject.check(chains, each_id) }
    expect chains.blocks.size <= 3 * 2 * max_block and chains.long.size <= 3
  }
}
