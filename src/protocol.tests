const nothing = Settings {}

test "each request is one line" {
  settings = json.decode<Settings>("\{\"controls\": \{\"eq\": [1,\n2], \"name\": \"a\\nb\"}}")
  fields = `"gains":{},"controls":{"eq":[1,2],"name":"a\nb"}}` + "\n"
  expect Request.read.line() == `{"type":"read"}` + "\n"
  expect Request.recall(settings).line() == `{"type":"recall",` + fields
  expect Request.revert(settings).line() == `{"type":"revert",` + fields
}

test "a state goes back in a revert digit for digit" {
  value = each("0.10", "-0", "1e999", "123456789012345678901234567890.000000000000000000001")
  fields = `"gains":{"a":` + value + `},"controls":{"b":` + value + `,"c":null,"d":"\u00e9"}}`
  :captured(state) = Request.read.answer_in(`{"type":"state",` + fields) else panic("it's a state")
  expect Request.revert(state).line() == `{"type":"revert",` + fields + "\n"
}

test "only the request's own confirmation confirms it" {
  request: Request = each(:read, :recall(nothing), :revert(nothing))
  expect (request.answer_in(`{"type":"recalled"}`) is :confirmed) == (request is :recall(_))
  expect (request.answer_in(`{"type":"reverted"}`) is :confirmed) == (request is :revert(_))
  expect (request.answer_in(`{"type":"state"}`) is :captured(_)) == (request is :read)
  expect request.answer_in(`{"type":"rejected","reason":"locked"}`) == :failed(:rejected("locked"))
}

test "a state that can't be kept whole isn't captured" {
  line = each(
    "",
    "ready",
    `{"type":"state","gains":{"a":1}`,
    `{"type":"state","gains":{"a":1,"a":2}}`,
    `{"type":"state","mutes":{"a":true}}`,
  )

  expect Request.read.answer_in(line) is :failed(:garbled(_))
}
