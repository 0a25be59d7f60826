// How many bytes each member's files and their snapshots may have between them.
import settings

const usual_bytes = 10 << 30

pub data Quota { bytes: Int }

pub fn from_settings() -> Quota {
  Quota { bytes: settings.int("QUOTA_BYTES", 0) else usual_bytes }
}

pub fn current() -> Quota { settings.Given<Quota>.get() }

// The quota may have been lowered, so someone who is over it can still overwrite and clear.
pub fn Quota.allows(self, used_before: Int, used_after: Int) -> Bool {
  used_after <= max(@bytes, used_before)
}
