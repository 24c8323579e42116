import json
import ./facts { LineRange, OwnWork, Source }
import ./samples { diff, net_and_vendor, party, removal }
import ./terms { Pattern }

const ask: Said = :nothing(:ask)

fn by(authors: Str) -> Said {
  :answer(:own_time(OwnWork { authors: authors.split(',').map(name => party(name)) }))
}

fn copied(owner: Str) -> Said { :answer(:copied(Source { owner: party(owner) })) }

fn plain(except: [Exception] = []) -> Wording {
  Wording { version: "", origin: by("Ann"), copying: :answer(:original), except }
}

fn between(from: Int, to: Int) -> LineRange { LineRange { from, to } }

// Returns the party that each question's answer names, "-" if it names none, or "?" if it's open.
fn outcome(text: Str, except: [Exception] = []) -> Text {
  lines = patch_text.parse(text)
  tallies = tally(plain(except), lines, questions.raised_by(lines, [Pattern("falcon")]))
  shown = tallies.map((_, it) => match it.agreed() {
    some(:own_time(work)) => work.authors[0].name
    some(:copied(source)) => source.owner.name
    some(_) => "-"
    none => "?"
  })

  shown.join(" ")
}

test "a line takes what its exceptions give, or else the statement's own" {
  expect outcome(net_and_vendor) == "Ann - Ann - Ann - Ann"
  expect outcome(net_and_vendor, [Exception { file: "vendor/", copying: copied("Zed") }])
    == "Ann - Ann - Ann Zed Ann"
  expect outcome(net_and_vendor, [Exception { file: "net.c", origin: ask }]) == "? - ? - Ann - ?"
  expect outcome(net_and_vendor, [Exception { lines: between(6, 8), origin: by("Bo") }])
    == "? - Bo - Ann - ?"
}

test "exceptions that overlap have to agree, however their names are typed" {
  (other, expected) = each((by("cy,BO"), "Bo"), (by("Bo"), "?"), (ask, "?"))
  except: List<Exception> = [
    Exception { file: "main.c", origin: by("Bo,Cy") },
    Exception { lines: between(4, 4), origin: other },
  ]
  expect outcome(diff(["a"]), except) == "{expected} -"
}

test "a passage has to take the same wherever it occurs" {
  text = diff(["x();"], "net.c") + diff(["x();"], "vendor/z.c")
  file = each("net.c", "vendor/")
  expect outcome(text, [Exception { file, copying: copied("Zed") }]) == "Ann ?"
}

test "terms and text in another diff format stay open" {
  expect outcome(diff(["falcon"])) == "Ann - ?"
  expect outcome(diff(["a"]) + "1a\ntheirs();\n.\n") == "Ann - ? ?"
  expect outcome(diff(["1a\nb"]) + "1a\nb\n") == "? ?"
}

test "a folder covers all that's beneath it, even if a name is long or quoted" {
  vendor = [Exception { file: "vendor/", copying: copied("Zed") }]
  long = "vendor/{"deep/".repeat(50)}z.c"
  expect outcome(diff(["a"], long), vendor) == "Ann Zed"
  expect outcome(diff(["a"], long), [Exception { file: long.last_bytes(200), copying: ask }])
    == "Ann ?"

  quoted = diff(["a"]).replace("b/main.c", `"b/vendor/M\303\274ller.c"`)
  expect outcome(quoted, vendor) == "Ann Zed"
  expect outcome(diff(["a"], each("vendor", "vendor.c", "src/vendor/z.c")), vendor) == "Ann -"
}

test "an exception has to cover an added or a removed line" {
  (exception, is_idle) = each(
    (Exception { file: "vendr/", origin: ask }, true),
    (Exception { file: "vendor", origin: ask }, true),
    (Exception { file: "", origin: ask }, true),
    (Exception { lines: between(1, 3), origin: ask }, true),
    (Exception { lines: between(13, 99), origin: ask }, true),
    (Exception { lines: between(4, 4), origin: ask }, false),
    (Exception { lines: between(7, 7), origin: ask }, false),
    (Exception { lines: between(12, 99), origin: ask }, false),
  )
  wording = plain([Exception { file: "net.c", origin: ask }, exception])
  expect idle_exception(wording, patch_text.parse(net_and_vendor))
    == if is_idle { some(1) } else { none }
}

test "a file that's deleted is covered by its old name" {
  text = removal(["a"], "vendor/z.c").replace("b/vendor/z.c", "/dev/null")
  wording = plain([Exception { file: "vendor/", origin: ask }])
  expect idle_exception(wording, patch_text.parse(text)) is none
}

test "each answer has to be one of its question's choices" {
  wrong: Said = each(Said.answer(:harmless), copied("Zed"))
  expect is_suitable(plain([Exception { file: "x", origin: ask, copying: copied("Zed") }]))
  expect not is_suitable(Wording { ..plain(), origin: wrong })
  expect not is_suitable(Wording { ..plain(), copying: by("Ann") })
  expect not is_suitable(plain([Exception { file: "x", origin: wrong }]))
  expect not is_suitable(plain([Exception { file: "x", copying: by("Ann") }]))
}

test "an exception names a file or lines, and says something" {
  good = `{"lines":{"from":1,"to":2},"origin":"ask","copying":{"type":"original"}}`
  expect json.encode(json.decode<Exception>(good)) == good
  bad = each(
    `{"origin":"ask"}`,
    `{"file":"x"}`,
    `{"file":"x","lines":{"from":1,"to":2},"origin":"ask"}`,
    `{"lines":{"from":0,"to":2},"origin":"ask"}`,
    `{"lines":{"from":2,"to":1},"origin":"ask"}`,
    `{"file":"x","origin":"unknown"}`,
  )
  expect json.try_decode<Exception>(bad) is none
}

// A plain model, from the rules in README.md. Each row is one line of a file's only hunk.
type Row = a | b | blank | removed
type Hunk = List<Row> where 1 <= it.size <= 5
type Who = ann | bo | ask
type Place = net | vendor | lines(u8, u8)
data Aside { place: Place, origin: Who?, copying: Who }
type Asides = List<Aside> where it.size <= 3

fn Who.said(self, kind: Kind) -> Said {
  if self is :ask { ask } else if kind is :copying { copied(@name) } else { by(@name) }
}

fn range_of(start: u8, more: u8) -> LineRange { between(1 + start % 16, 1 + start % 16 + more % 6) }

// `copying` is left out half of the time that there's an origin.
fn Aside.gives(self, kind: Kind) -> Who? {
  if kind is not :copying { return @origin }
  if @origin is some(who) and who == @copying { none } else { @copying }
}

fn Aside.exception(self) -> Exception {
  origin = @gives(:origin).map(who => who.said(:origin))
  copying = @gives(:copying).map(who => who.said(:copying))
  match @place {
    :net => Exception { file: "net.c", origin, copying }
    :vendor => Exception { file: "vendor/", origin, copying }
    :lines(start, more) => Exception { lines: range_of(start, more), origin, copying }
  }
}

fn Aside.has(self, file: Int, number: Int) -> Bool {
  match @place {
    :net => file == 0
    :vendor => file == 1
    :lines(start, more) => range_of(start, more).from <= number <= range_of(start, more).to
  }
}

// Returns the patch, and what the lines of each of its questions take, by its kind and text.
fn model(hunks: [Hunk], own: Who, asides: [Aside]) -> (Text, Map<(Kind, Text), Set<Who>>) {
  var text = "", number = 0, taken = Map<(Kind, Text), Set<Who>>()
  for file, rows in hunks {
    (name, removed) = (["net.c", "vendor/z.c"][file], rows.count(row => row is :removed))
    text.add("--- a/{name}\n+++ b/{name}\n@@ -1,{removed} +1,{rows.size - removed} @@\n")
    number += 3
    for run in rows.chunks_by(row => row is :a | :b) {
      for row in run {
        text.add(["+a\n", "+b\n", "+\n", "-x\n"][Int(row)])
        number += 1
        if row is :blank | :removed { continue }
        for kind in [Kind.origin, Kind.copying] {
          given = asides.filter(it => it.has(file, number)).filter_map(it => it.gives(kind))
          edit all = taken.get_or_insert((kind, run.map(it => it.name).join("\n")), Set())
          if given.is_empty() { all.add(own) } else { all.extend(given) }
        }
      }
    }
  }

  taken[(:change, "")] = Set.of(asides.filter_map(it => it.origin) + [own])
  (text, taken)
}

test "what's answered, and what's disagreed with, are as in a plain model" (
  hunks: [Hunk; 2],
  own: Who,
  asides: Asides,
) {
  (text, taken) = model(hunks, own, asides)
  wording = Wording {
    version: "",
    origin: own.said(:origin),
    copying: own.said(:copying),
    except: asides.map(it => it.exception()),
  }

  lines = patch_text.parse(text)
  asked = questions.raised_by(lines, [])
  tallies = tally(wording, lines, asked)
  for question in asked {
    all = taken[(question.kind, if question.kind is :change { "" } else { question.text })].keys()
    found = tallies[question.id]
    shown: Said = if found.agreed() is some(answer) { :answer(answer) } else { ask }
    expect shown == if all.size == 1 { all[0].said(question.kind) } else { ask }

    :answer(saved) = Who.ann.said(question.kind) else panic("Ann is an answer")
    expect found.disagrees_with(saved) == all.has(:bo)
  }
}
