// Counts the chunks that each volume uses and has reserved, and decides who may have another.
//
// A volume's first chunks come out of its reservation, and the rest out of the shared space, which
// is whatever nobody uses or has reserved.

pub type VolumeId = distinct Int

pub data Account { reserved: Size, used: Size }

pub type Ledger {
  pub readonly capacity: Size = 0,
  pub readonly used: Size = 0,
  pub readonly shared: Size = 0,
  accounts: Map<VolumeId, Account> = Map(),
}
  claim @used == @accounts.values().sum(account => account.used)

  // Every chunk is used, kept for a reservation, or shared. So all reservations can be met at once.
  claim @capacity == @used + @shared + @accounts.values().sum(account => account.unspent())

// The part of the reservation that isn't in use yet.
pub fn Account.unspent(self) -> Size {
  claim result == if @used < @reserved { @reserved - @used } else { 0 }

  max(@reserved - @used, 0)
}

pub fn Ledger.new() -> Ledger {
  claim result.capacity == 0
  claim every volume: VolumeId { result.account(volume) == Account { reserved: 0, used: 0 } }

  Ledger {}
}

// A volume that the ledger hasn't heard of has nothing.
pub fn Ledger.account(self, volume: VolumeId) -> Account {
  @accounts.get(volume) else Account { reserved: 0, used: 0 }
}

pub fn Ledger.grow(edit self, chunks: Size) {
  claim @capacity == old @capacity + chunks and @shared == old @shared + chunks
  claim identical(@accounts, old @accounts)

  @capacity += chunks
  @shared += chunks
}

// Sets a volume's reservation, unless that would take more shared space than there is. The chunks
// that the volume already uses count toward it.
pub fn Ledger.reserve(edit self, volume: VolumeId, chunks: Size) -> Bool {
  spec before = (old self).account(volume)

  claim result == (chunks <= max(before.reserved, before.used) + old @shared)
  claim @used == old @used
    and @shared == old @shared + before.unspent() - @account(volume).unspent()
  claim @account(volume) == if result { Account { ..before, reserved: chunks } } else { before }
  claim @changed_only(volume, old self)

  account = @account(volume)
  changed = Account { ..account, reserved: chunks }
  extra = changed.unspent() - account.unspent()
  if extra > @shared { return false }
  @shared -= extra
  @accounts[volume] = changed
  true
}

// How many more chunks the volume may have.
pub fn Ledger.room_for(self, volume: VolumeId) -> Int {
  spec account = @account(volume)

  claim result == max(account.reserved - account.used, 0) + @shared
  claim result <= @capacity - @used

  @account(volume).unspent() + @shared
}

// Counts more chunks as the volume's. They come out of its reservation first.
pub fn Ledger.charge(edit self, volume: VolumeId, chunks: Size) {
  proved require chunks <= @room_for(volume)
  spec before = (old self).account(volume)

  claim @account(volume) == Account { ..before, used: before.used + chunks }
  claim @room_for(volume) == (old self).room_for(volume) - chunks
  claim @used == old @used + chunks and @shared == old @shared - max(chunks - before.unspent(), 0)
  claim @changed_only(volume, old self)

  // Nobody is left with a reservation that the free chunks can't cover.
  claim every _, account in @accounts { account.reserved - account.used <= @capacity - @used }

  account = @account(volume)
  @shared -= max(chunks - account.unspent(), 0)
  @accounts[volume] = Account { ..account, used: account.used + chunks }
  @used += chunks
}

// Takes back some of the volume's chunks. Those that were within the reservation stay reserved.
pub fn Ledger.refund(edit self, volume: VolumeId, chunks: Size) {
  proved require 0 < chunks <= @account(volume).used
  spec before = (old self).account(volume)

  claim @account(volume) == Account { ..before, used: before.used - chunks }
  claim @used == old @used - chunks
  claim @shared == old @shared + min(chunks, max(before.used - before.reserved, 0))
  claim @changed_only(volume, old self)

  edit account = @accounts[volume]
  if account.used > account.reserved { @shared += min(chunks, account.used - account.reserved) }
  account.used -= chunks
  @used -= chunks
}

// Shares out all that the volume used or had reserved.
pub fn Ledger.close(edit self, volume: VolumeId) {
  spec before = (old self).account(volume)

  claim @account(volume) == Account { reserved: 0, used: 0 }
  claim @shared == old @shared + max(before.reserved, before.used)
  claim @used == old @used - before.used
  claim @changed_only(volume, old self)

  account = @accounts.swap_remove(volume) else return
  @used -= account.used
  @shared += account.used + account.unspent()
}

pub spec fn Ledger.changed_only(self, volume: VolumeId, before: Ledger) -> Bool {
  @capacity == before.capacity
    and every other: VolumeId { other == volume or @account(other) == before.account(other) }
}
