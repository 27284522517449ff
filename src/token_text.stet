// The text by which a device presents a token.
import client/new_token { NewToken }
import server/auth

pub fn new() -> NewToken { auth.new_prefixed_token("downgrade_") }
