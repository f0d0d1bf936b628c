// The code that whoever runs the server hands to the people whom they invite.
import settings
import sha256

// It has no secret if anyone may join.
pub type JoinCode { secret: settings.Secret? }

pub fn from_settings() -> JoinCode {
  // `settings.secret` would take an empty code for none, and so let anyone join.
  code = Env.get("JOIN_CODE") else return JoinCode { secret: none }
  if code.char_count() < 16 {
    fail settings.invalid("JOIN_CODE", "must have at least 16 characters")
  }

  JoinCode { secret: settings.Secret.of(code) }
}

pub fn JoinCode.admits(self, sent: Str?) -> Bool {
  claim result
    == (if @secret is some(code) { sent is some(text) and text.bytes == code.expose().bytes })

  code = @secret else return true
  sha256.constant_time_eq(sent else return false, code.expose())
}
