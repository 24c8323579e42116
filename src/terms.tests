fn matches(line: Str, term: Str) -> Bool { found_in(line, [Pattern(term)]) == [term] }

test "a term is found however code spells it" {
  line = each(
    "// for Project Falcon",
    "PROJECT_FALCON_URL = 1",
    "new ProjectFalconClient()",
    "project-falcon.example.com",
    "project \t falcon",
    "Project\u{a0}Fal\u{200b}con",
    "ｐｒｏｊｅｃｔ ｆａｌｃｏｎ",
  )
  expect matches(line, "Project Falcon")
}

expect matches("STRASSE", "straße") and matches("Cafe\u{301}", "café")
expect matches("cafe\u{301}", "cafe")
expect matches("falcon", " Falcon ")

// Separate words aren't run together.
expect not matches("is a pointer", "SAP")
expect not matches("project", "Project Falcon")

// A term of punctuation matches only as it's written.
expect matches("a --- b", "---") and not matches("a b", "---")
