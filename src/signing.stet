// Each seat has a key of its own, which is worked out from the server's secret and never stored.
import codec
import error
import keys
import sha256
import server/config
import ./names { SeatCode }

pub type Secret { key: keys.Key }

// The runtime refuses to start with one that's under 16 bytes.
pub fn read_secret() -> Secret {
  key = Keys.get_signing_key("SEAT_SECRET") else fail config.exit_error(2, "SEAT_SECRET isn't set")
  Secret { key }
}

// The key is the 64 hex digits themselves, so that a device needn't decode them.
pub type SeatKey { pub readonly digits: Text } where digits.size >= 64

pub fn Secret.key_of(self, seat: SeatCode) -> SeatKey {
  :ok(bytes) = Keys.sign(@key, "seat {seat}") else fail error.new(503, "can't make a seat's key")
  SeatKey { digits: codec.hex(bytes) }
}

// Returns the message, a space, and its HMAC-SHA-256 in hex.
pub fn SeatKey.signed(self, message: Str) -> Text {
  "{message} {codec.hex(sha256.sign(@digits, message).to_send())}"
}

pub fn SeatKey.has_signed(self, message: Str, signature: Str) -> Bool {
  codec.from_hex(signature) is some(tag) and sha256.verify(@digits, message, tag)
}
