// The text by which a device presents a token, and the hash that's saved in place of it.
import codec
import sha256
import client/new_token { NewToken }
import server/auth

pub fn new() -> NewToken { auth.new_prefixed_token("downgrade_") }

// A presented text finds its token only if `hash_of_new` and `hash_of_presented` agree on it. The
// library hashes a new one, and keeps its text from us, so token_text.tests checks that they do.
pub type TextHash { pub readonly hex: Text }

pub fn hash_of_new(text: NewToken) -> TextHash { from_digest(text.hash) }
pub fn hash_of_presented(text: Str) -> TextHash { from_digest(sha256.sha256(text)) }

fn from_digest(digest: [u8; 32]) -> TextHash { TextHash { hex: codec.hex(digest) } }
