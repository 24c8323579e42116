expect unescape(`+++ "b/M\303\274ller.c"`) == `+++ "b/Müller.c"`
expect unescape("Subject: =?UTF-8?q?Caf=C3=A9=20Fal?= =?UTF-8?q?con?=") == "Subject: Café Falcon"

// What only looks like the start of an escape is left alone.
expect unescape(`x == y \ \999 \777 =+1 =4`) == `x == y \ \999 \777 =+1 =4`

test "any bytes read back from either kind of escape" (text: Text) {
  expect unescape(text.bytes.map(byte => "\\{Int(byte).to_radix(8, 3)}").join("")) == text
  expect unescape(text.bytes.map(byte => "={Int(byte).hex(2).upper_ascii()}").join("")) == text
}
