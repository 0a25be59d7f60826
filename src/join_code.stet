// The code that people need in order to join, if the operator has set one.
import error
import settings { Secret }
import sha256

const min_bytes = 16

// With no secret, anyone may join.
pub type JoinCode { secret: Secret? }

pub fn from_settings() -> JoinCode {
  if not settings.has("JOIN_CODE") { return JoinCode { secret: none } }

  // An empty secret reads as none, which mustn't be taken for one that isn't set.
  if settings.secret("JOIN_CODE") is some(secret) and bytes_of(secret).size >= min_bytes {
    return JoinCode { secret }
  }

  fail settings.invalid("JOIN_CODE", "must be at least {min_bytes} bytes, or not be set at all")
}

pub fn current() -> JoinCode { settings.Given<JoinCode>.get() }

fn bytes_of(secret: Secret) -> List<u8> { secret.expose().exact_bytes() }

pub fn JoinCode.check(self, sent: Str?) {
  claim succeeds
    == (@secret is none
      or (@secret is some(secret) and sent is some(code) and code.bytes == bytes_of(secret)))

  secret = @secret else return
  if not (sent is some(code) and sha256.constant_time_eq(code, bytes_of(secret))) {
    fail error.forbidden("Joining needs the right code.", code: "bad_code")
  }
}
