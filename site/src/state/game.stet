// The match that's being played.
import ../rules/record { Record }

pub var record = Record(:summer, :careless, new_seed())
pub live exchange = @record.replay()

fn new_seed() -> Int { Random.below(1_000_000) }
