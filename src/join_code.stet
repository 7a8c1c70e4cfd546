// The setting JOIN_CODE, by which whoever runs the service chooses who may join.
import settings
import sha256

const least_bytes = 16

// With no secret, anyone may join.
pub type JoinCode { secret: settings.Secret? }

pub fn from_settings() -> JoinCode {
  claim if succeeds and result.secret is none { Env.get returned none }

  // `settings` takes an empty variable for one that isn't set, which would let anyone join.
  code = Env.get("JOIN_CODE") else return JoinCode { secret: none }
  if code.exact_bytes().size < least_bytes {
    fail settings.invalid("JOIN_CODE", "it needs at least {least_bytes} bytes")
  }

  JoinCode { secret: settings.Secret.of(code) }
}

pub fn JoinCode.admits(self, sent: Str?) -> Bool {
  claim result == match @secret {
    some(secret) => sent is some(code) and code.bytes == secret.expose().exact_bytes()
    none => true
  }

  secret = @secret else return true
  sent is some(code) and sha256.constant_time_eq(code, secret.expose().exact_bytes())
}
