// The code that people need in order to join, if the operator has set one.
import error
import settings { Secret }
import sha256

const min_bytes = 16

// With no secret, anyone may join.
pub type JoinCode { secret: Secret? }

pub fn from_settings() -> JoinCode {
  secret = settings.secret("JOIN_CODE")

  // `settings` takes an empty variable for one that isn't set, which would let anyone join.
  is_empty = secret is none and Env.names().has("JOIN_CODE")
  if is_empty or (secret is some(code) and bytes_of(code).size < min_bytes) {
    fail settings.invalid("JOIN_CODE", "must be at least {min_bytes} bytes, or not be set at all")
  }

  JoinCode { secret }
}

pub fn current() -> JoinCode { settings.Given<JoinCode>.get() }

fn bytes_of(secret: Secret) -> List<u8> { secret.expose().exact_bytes() }

pub fn JoinCode.check(self, sent: Str?) {
  claim succeeds
    == (@secret is none
      or (@secret is some(secret) and sent is some(code) and code.bytes == bytes_of(secret)))

  secret = @secret else return
  if not (sent is some(code) and sha256.constant_time_eq(code, bytes_of(secret))) {
    fail error.forbidden("Joining needs the right code.", code: "bad_code")
  }
}
