expect unescape_loosely(`+++ "b/M\303\274ller.c"`) == `+++ "b/Müller.c"`

expect unescape_loosely("Subject: =?UTF-8?q?Caf=C3=A9=20Fal?= =?UTF-8?q?con?=")
  == "Subject: Café Falcon"

// What only looks like the start of an escape is left alone.
expect unescape_loosely(`x == y \ \999 \777 =+1 =4`) == `x == y \ \999 \777 =+1 =4`

test "any bytes read back from either kind of escape" (text: Text) {
  expect unescape_loosely(text.bytes.map(byte => "\\{Int(byte).to_radix(8, 3)}").join("")) == text
  expect unescape_loosely(text.bytes.map(byte => "={Int(byte).hex(2).upper_ascii()}").join(""))
    == text
}

expect unquote(`"a=41\t\"M\303\274\374\\101\q"`) == "\"a=41\t\"Müü\\101\\q\""
expect unquote(`C:\temp`) == `C:\temp`

expect decode(["Subject: =?utf8?Q?a_b=C3?=", "\t=?UTF-8?b?qQ==?= c =?latin1?q?=FC?="])
  == "Subject: a bé c ü"

expect decode([`From: "Ann \"Falcon\" Lee"`, " <a@example.com>"])
  == `From: "Ann "Falcon" Lee" <a@example.com>`

expect decode(["Subject: =?UTF-8?x?a?= =?"]) == "Subject: =?UTF-8?x?a?= =?"

fn mail_headers(text: Str) -> List<Text> {
  folded(patch_text.parse(text)).filter(it => it.is_mail).map(it => it.written.join(""))
}

test "a message's body has no mail headers, apart from an author or a subject" {
  body = "\nsubject: a\n b\n\nNote: c\n d\nFrom then on\nNote: e\n"
  hunk = "--- a/x\n+++ b/x\n@@ -1 +1 @@ From: f\n-a\n+b\n"
  expect mail_headers("To: x,\n y\n{body}{hunk}") == ["To: x, y", "subject: a b"]
}
