const blank = "0000000000000000"

test "any payload is read back exactly" (payload: List<u8>) {
  expect parse(concat(["send ", payload])) is some(:send(read_back)) and read_back == payload
}

test "a name is short and plain" {
  expect parse("join booth-1.Voice_2 {blank}\n") is some(:join("booth-1.Voice_2", _))
  expect parse("join {"a".repeat(32)} {blank}") is not none
  expect parse("join {each("", "two words", "é", "a\0", "a".repeat(33))} {blank}") is none
}

test "nothing that the relay says is a request" (payload: List<u8>) {
  expect parse(delivery(payload)) is none
  expect parse(ticket_offer(blank)) is none
  for answer in Answer.all { expect parse(answer.name) is none }
}

test "a forged request brings back no more bytes than it had" {
  expect parse("join a {each("", "0", blank[1..])}") is none
  expect ticket_offer(blank).size <= each("join a {blank}", "leave {blank}").size
  expect Answer.alone.name.size <= "send ".size
}
