import client/new_token

test "a new text has the same hash when it's presented" {
  text = new()
  expect hash_of_presented(new_token.any_token_text(text)) == hash_of_new(text)
}

// The tokens in the database were saved this way.
test "a hash is the text's SHA-256, in lower-case hex" {
  expect hash_of_presented("abc").hex
    == "ba7816bf8f01cfea414140de5dae2223b00361a396177a9cb410ff61f20015ad"
}
