import random
import ./facts { Answer, ClientWork, OwnWork, Source }
import ./patch_text
import ./samples { diff, march, party }

fn origins(passages: [Str]) -> List<Question> {
  questions.raised_by(patch_text.parse(diff(passages)), []).filter(it => it.kind is :origin)
}

fn by(author: Str) -> Answered {
  answer: Answer = :own_time(OwnWork { authors: [party(author)] })
  Answered { answer, note: "", written: march(), by: "", at: Moment.epoch() }
}

// Revises a patch whose passages have these authors, and returns the authors of the new passages.
// "?" stands for an open question. `older` has other passages that were answered, with their
// authors.
fn revise(passages: [Str], authors: [Str], revised: [Str], older: [(Str, Str)] = []) -> List<Text> {
  (before, after) = (origins(passages), origins(revised))
  var answers = Map<Text, Answered>()
  for (passage, author) in older { answers[origins([passage])[0].id] = by(author) }
  for at, author in authors {
    if author != "?" { answers[before[at].id] = by(author) }
  }

  Changes { carried, reopened } = Regrouping(before, after, :origin).changes(answers)
  for id in reopened { _ = answers.swap_remove(id) }
  for (id, answered) in carried { answers[id] = answered }
  after.map(question => match answers.get(question.id)?.answer {
    some(:own_time(work)) => work.authors[0].name
    else => "?"
  })
}

test "splitting, joining and reordering keep the answer" {
  expect revise(["a\nb\nc"], ["ann"], ["c", "a\nb"]) == ["ann", "ann"]
  expect revise(["a", "b"], ["ann", "ann"], ["b\na"]) == ["ann"]
  expect revise(["a\nb"], ["ann"], ["b\na"]) == ["ann"]
  expect revise(["c", "c", "c"], ["ann"], ["c\nc", "c"]) == ["ann", "ann"]
  expect revise(["a\nb", "c\nd"], ["ann", "bo"], ["d", "a", "c", "b"]) == ["bo", "ann", "bo", "ann"]
}

test "a change elsewhere doesn't disturb a split, even if they share a line" {
  expect revise(["a\nb\nend", "c\nend"], ["ann", "bo"], ["a", "b\nend", "C\nend"])
    == ["ann", "ann", "?"]
}

test "a passage that gains, loses or changes a line is reopened" {
  revised = each("a\nb\nc", "a", "a\nB", "a\nb\nb")
  expect revise(["a\nb"], ["ann"], [revised]) == ["?"]
}

test "a further copy of a line reopens each passage that might have it, and no other" {
  expect revise(["a\nb\nc"], ["ann"], ["a\nb", "c", "b"]) == ["?", "ann", "?"]
  expect revise(["a\nb", "c"], ["ann", "ann"], ["a\nb\nnew", "a\nc"]) == ["?", "?"]
  expect revise(["a\nb"], ["ann"], ["a", "b", "b\nnew"]) == ["ann", "ann", "?"]
}

test "a passage that has been answered before isn't reopened for a further copy" {
  expect revise(["a\nb\nc"], ["ann"], ["a\nb", "c", "b"], [("b", "ann")]) == ["?", "ann", "ann"]
}

test "joining passages whose answers differ reopens the question" {
  expect revise(["a", "b"], ["ann", each("bo", "?")], ["a\nb"]) == ["?"]
}

test "joining passages from different dates reopens the question" {
  before = origins(["a", "b"])
  earlier = Answered { ..by("ann"), written: samples.period("2020-01-01", "2020-01-01") }
  answers = Map.of_pairs([(before[0].id, by("ann")), (before[1].id, earlier)])
  expect Regrouping(before, origins(["a\nb"]), :origin).changes(answers) == Changes {}
}

test "an older answer stands unless a line that moved was answered differently" {
  older = [("a\nb", "ann")]
  expect revise(["a", "b"], ["ann", each("ann", "?")], ["a\nb"], older) == ["ann"]
  expect revise(["a", "b"], [each("ann", "bo", "?"), "bo"], ["a\nb"], older) == ["?"]
}

test "an older answer for other dates doesn't stand" {
  (before, after) = (origins(["a\nb"]), origins(["b\na"]))
  later = Answered { ..by("ann"), written: samples.period("2027-01-01", "2027-01-01") }
  answers = Map.of_pairs([(before[0].id, by("ann")), (after[0].id, later)])
  expect Regrouping(before, after, :origin).changes(answers) == Changes { reopened: [after[0].id] }
}

test "changed text that comes back has its older answer again" {
  expect revise([each("a", "a\nb\nc")], ["bo"], ["a\nb"], [("a\nb", "ann")]) == ["ann"]
}

test "a passage that was there all along keeps its answer" {
  expect revise(["end", "a\nend"], ["ann", "bo"], ["end", "a", "end"]) == ["ann", "bo", "ann"]
}

// Each list has answers that say the same, and no two lists do.
fn answers_by_meaning(kind: Kind) -> List<List<Answered>> {
  dates = [march(), samples.period("2026-03-01", "2026-04-30")]
  (acme, globex) = (["Acme Corp", "ACME  corp"], ["Globex", " globex"])
  var undated: List<List<Answer>> = [[:unknown]], dated = List<List<Answer>>()
  if kind is :copying {
    undated.push([:original])
    for owner in [acme, globex] {
      undated.push(owner.map(it => :copied(Source { owner: party(it) })))
    }
  } else {
    for team in [["Ann", "ann,ANN"], ["Bo", "bo"], ["Ann,Bo", "bo,ann"]] {
      spellings = team.map(names => names.split(',').map(name => party(name)))
      dated.push(spellings.map(authors => :own_time(OwnWork { authors })))
      for client in [acme, globex] {
        dated.push(List.filled_by(2, n => {
          :for_client(ClientWork { authors: spellings[n], client: party(client[n]) })
        }))
      }
    }
  }

  var lists = undated.map(answers => dates.flat_map(written => given_for(answers, written)))
  for answers in dated {
    for written in dates { lists.push(given_for(answers, written)) }
  }

  lists
}

fn given_for(answers: [Answer], written: facts.Period) -> List<Answered> {
  answers.map(answer => Answered { ..by("ann"), answer, written })
}

test "two answers agree just if they say the same, however they're put" {
  kind = each(Kind.origin, Kind.copying)
  before = questions.raised_by(patch_text.parse(diff(["a", "b"])), []).filter(it => it.kind == kind)
  after = questions.raised_by(patch_text.parse(diff(["a\nb"])), []).filter(it => it.kind == kind)
  var given = List<(Int, Answered)>()
  for meaning, answers in answers_by_meaning(kind) {
    for answered in answers { given.push((meaning, answered)) }
  }

  for (meaning, one) in given {
    for (other_meaning, other) in given {
      halves = Map.of_pairs([(before[0].id, one), (before[1].id, other)])
      expect Regrouping(before, after, kind).changes(halves).carried.is_empty()
        == (meaning != other_meaning)

      with_older = Map.of_pairs([(before[0].id, one), (after[0].id, other)])
      expect Regrouping(before, after, kind).changes(with_older).reopened.is_empty()
        == (meaning == other_meaning)
    }
  }
}

type Word = a | b | c | d | e
type Words = List<Word> where 1 <= it.size <= 3
type Draft = List<Words> where 1 <= it.size <= 4

fn texts(draft: Draft) -> List<Text> { draft.map(words => words.map(word => word.name).join("\n")) }

test "nobody is said to have written a line that they didn't" (draft: Draft, revised: Draft) {
  (before, after) = (Set.of(texts(draft)).keys(), texts(revised))
  authors = List.filled_by(before.size, at => "author{at % 2}")
  for at, author in revise(
    before.map(it => it[..]),
    authors.map(it => it[..]),
    after.map(it => it[..]),
  ) {
    if author == "?" { continue }
    for line in after[at].split('\n') {
      expect List
        .filled_by(before.size, i => i)
        .any(i => authors[i] == author and before[i].contains(line))
    }
  }
}

test "any way of regrouping one author's lines keeps the answer" (draft: Draft, seed: u64) {
  before = texts(draft)
  var lines = before.join("\n").split('\n').map(line => "{line}"), rng = random.new(seed)
  rng.shuffle(edit lines)
  after = lines.chunks(1 + rng.below(3)).map(chunk => chunk.join("\n"))
  authors = revise(before.map(it => it[..]), before.map(_ => "ann"), after.map(it => it[..]))
  expect authors.all(author => author == "ann")
}

fn copies_in(passages: [Text], line: Str) -> Int {
  passages.sum(passage => passage.split('\n').list().count(it => it == line))
}

test "however lines are repeated and regrouped, copied answers cover no more of one than there were" (
  draft: Draft,
  repeated: List<u8>,
  seed: u64,
) {
  before = texts(draft)
  var lines = before.join("\n").split('\n').map(line => "{line}"), rng = random.new(seed)
  lines.append(repeated.first_items(3).map(n => lines[n % lines.size]))
  rng.shuffle(edit lines)
  after = lines.chunks(1 + rng.below(3)).map(chunk => chunk.join("\n"))
  authors = revise(before.map(it => it[..]), before.map(_ => "ann"), after.map(it => it[..]))

  // Only a passage that has been answered whole may be repeated unasked.
  var covered = List<Text>(), repeats = List<Text>()
  for at, passage in after {
    if authors[at] == "?" { continue }
    if before.has(passage) { repeats.push(passage) } else { covered.push(passage) }
  }

  for line in lines {
    stayed = Set.of(repeats).keys()
    expect copies_in(covered + stayed, line) <= copies_in(before, line)
  }
}
