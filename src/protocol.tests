const nothing = Settings {}

test "each request is one line" {
  settings = json.decode<Settings>("\{\"controls\": \{\"eq\": [1,\n2], \"name\": \"a\\nb\"}}")
  fields = `"gains":{},"controls":{"eq":[1,2],"name":"a\nb"}}` + "\n"
  expect Request.read.line(1) == `{"type":"read","id":1}` + "\n"
  expect Request.recall(settings).line(4) == `{"type":"recall","id":4,` + fields
  expect Request.revert(settings).line(10) == `{"type":"revert","id":10,` + fields
}

test "a state goes back in a revert digit for digit" {
  value = each("0.10", "-0", "1e999", "123456789012345678901234567890.000000000000000000001")
  fields = `"gains":{"a":` + value + `},"controls":{"b":` + value + `,"c":null,"d":"\u00e9"}}`
  :captured(state) =
    Request.read.answer_in(`{"type":"state","id":1,` + fields) else panic("it's a state")
  expect Request.revert(state).line(7) == `{"type":"revert","id":7,` + fields + "\n"
}

test "only the request's own confirmation confirms it" {
  request: Request = each(:read, :recall(nothing), :revert(nothing))
  expect (request.answer_in(`{"type":"recalled","id":1}`) is :confirmed) == (request is :recall(_))
  expect (request.answer_in(`{"id":1,"type":"reverted"}`) is :confirmed) == (request is :revert(_))
  expect (request.answer_in(`{"type":"state","id":1}`) is :captured(_)) == (request is :read)
  expect request.answer_in(`{"reason":"locked","id":1,"type":"rejected"}`)
    == :failed(:rejected("locked"))
}

test "a line with the id is a bad answer unless its state can be kept whole" {
  line: Text = each(
    `{"id":1}`,
    `{"type":"state","id":1,"gains":{"a":1,"a":2}}`,
    `{"type":"state","id":1,"mutes":{"a":true}}`,
    `{"type":"state","id":1,"id":2}`,
    `{"type":"state","id":2,"id":1}`,
    `{"type":"state","id":1,"gains":` + "[".repeat(20_000) + "]".repeat(20_000) + "}",
  )

  expect has_id(line, 1) and Request.read.answer_in(line) is :failed(:garbled(_))
}

test "an id is found wherever it stands in the object, and no other is" (id: Id, other: Id) {
  line: Text = each(
    "\{\"id\":{id}}",
    " \{ \"controls\": \{\"id\": {other}}, \"id\" : {id} }\r\n",
    "\{\"\\u0069d\":{id},\"ID\":{other},\"reason\":\"\\\"id\\\":{other}\"}",
  )

  expect has_id(line, id)
  expect has_id(line, other) == (other == id)
}

test "a line has no id unless it's a JSON object that repeats the id as it was written" {
  line = each(
    "",
    "ready",
    "1",
    `{"type":"state"}`,
    `{"type":"state","id":1,"gains":{"a":1}`,
    `{"type":"state","id":1,"gains":{"a":}}`,
    `{"type":"state","id":1}{"type":"state","id":1}`,
    `[{"type":"state","id":1}]`,
    `{"type":"state","id":"1"}`,
    `{"type":"state","id":1.0}`,
    `{"type":"state","id":-1}`,
    `{"type":"state","id":10}`,
    `{"type":"state","id":[1]}`,
    `{"type":"state","id":null}`,
  )

  expect not has_id(line, 1)
}
