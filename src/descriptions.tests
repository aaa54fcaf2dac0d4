test "a description is repeated as it was written" {
  text = each(
    "\{\}",
    `{"separator":"\t","comment":"//","key":["b","a"]}`,
    `{"columns":{"p":{"relative":1e-6},"n":null,"secs":"ignore","":{}}}`,
    `{"columns":{"x":{"absolute":0.004,"relative":null}}}`,
  )
  expect json.encode(json.decode_strict<Description>(text)) == text
}

test "a bad description is refused" {
  for text in [
    "null",
    "[]",
    `{"quote":"'"}`,
    `{"separator":"|"}`,
    `{"separator":",,"}`,
    `{"separator":""}`,
    `{"comment":""}`,
    `{"comment":"#\n"}`,
    `{"comment":1}`,
    `{"key":"a"}`,
    `{"key":[]}`,
    `{"key":["a","a"]}`,
    `{"key":["a","b"],"columns":{"b":null}}`,
    `{"key":["a"],"columns":{"a":"ignore"}}`,
    `{"columns":["a"]}`,
    `{"columns":{"a":"skip"}}`,
    `{"columns":{"a":1}}`,
    `{"columns":{"a":{"percent":1}}}`,
    `{"columns":{"a":{"absolute":-1}}}`,
    `{"columns":{"a":{"absolute":"1"}}}`,
    `{"columns":{"a":{"relative":1e1000}}}`,
    `{"columns":{"a":null,"a":"ignore"}}`,
  ] {
    expect json.decode_strict<Description>(text) fails json.Error { .. }
  }
}

test "a part of a column's tolerance that's null or left out is 0" {
  description = json.decode_strict<Description>(
    `{"columns":{"a":{"absolute":2,"relative":null},"b":{},"c":null,"d":"ignore"}}`
  )
  expect json.encode(description.rules())
    == `{"a":{"absolute":2,"relative":0},"b":{"absolute":0,"relative":0},"c":null,"d":"ignore"}`
}
