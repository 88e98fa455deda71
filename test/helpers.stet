// What the scripts in this folder share. It has no main, so it isn't run as one of them.
import random
import unix

pub const page = 4096
pub const mib = 1 << 20
pub const gib = 1 << 30

pub fn ensure(condition: Bool, what: Str) {
  if not condition { panic("{what}") }
}

// The most memory that the script has had so far, in bytes. It never falls.
pub fn peak_memory() -> Int {
  :ok(_, _, bytes) = Process.resource_usage() else panic("memory can't be measured")
  bytes
}

// Each order of magnitude up to 2^bits is about as likely.
pub fn any_size(edit rng: random.Rng, bits: Int) -> Int { 1 + rng.below(1 << rng.below(bits + 1)) }
