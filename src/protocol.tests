test "any payload is read back exactly" (payload: List<u8>) {
  expect parse(concat(["send ", payload])) is some(:send(read_back)) and read_back == payload
}

test "a name is short and plain" {
  expect parse("join booth-1.Voice_2\n") is some(:join("booth-1.Voice_2"))
  expect parse("join {"a".repeat(32)}") is not none
  expect parse("join {each("", "two words", "é", "a\0", "a".repeat(33))}") is none
}

test "nothing that the relay says is a request" (payload: List<u8>) {
  expect parse(delivery(payload)) is none
  for answer in Answer.all { expect parse(answer.name) is none }
}
