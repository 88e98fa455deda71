// What the tests in this folder share.

import thinpool { Pool, Ticket, VolumeId, WriteStatus }

// A whole volume, with a dot for each zero.
pub fn shown(pool: Pool, volume: VolumeId) -> Text {
  bytes = pool.read(volume, 0, pool.volume_usage(volume).size)
  bytes.map(byte => if byte == 0 { u8('.') } else { byte }).utf8_lossy()
}

pub fn used(pool: Pool, volume: VolumeId) -> Int { pool.volume_usage(volume).used }

pub fn ticket_of(status: WriteStatus) -> Ticket {
  :waiting(ticket) = status else panic("the write didn't wait")
  ticket
}
