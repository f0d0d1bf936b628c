// The code that whoever runs the server hands to the people whom they invite.
import settings
import sha256

// It has no secret if anyone may join.
pub type JoinCode { secret: settings.Secret? }

pub fn from_settings() -> JoinCode {
  // An empty setting has no secret, and mustn't be taken for one that isn't set.
  is_set = settings.has("JOIN_CODE")
  secret = settings.secret("JOIN_CODE")
  if is_set and not (secret is some(code) and code.expose().char_count() >= 16) {
    fail settings.invalid("JOIN_CODE", "must have at least 16 characters")
  }

  JoinCode { secret }
}

pub fn JoinCode.admits(self, sent: Str?) -> Bool {
  claim result
    == (if @secret is some(code) { sent is some(text) and text.bytes == code.expose().bytes })

  code = @secret else return true
  sha256.constant_time_eq(sent else return false, code.expose())
}
