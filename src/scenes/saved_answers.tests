// Answers that earlier builds saved, under the ids that they gave.
import server/scenarios { kill, start }
import ../samples { diff, mailed, removal, rename }
import ./client { august_1, by_ann, counts, matter_with_ann_and_bo, matter_with_term, with_server }

test "saved answers keep their lines, and a saved line with no answer is held" with scenarios {
  with_server(() => {
    team = matter_with_term("Blue Sky Labs")
    team.add_work("a", line: "Blue_Sky-Labs")
    team.add_work("b", line: "BLUESKY_LABS")

    // Answers are saved by id, so this has to stay the id that earlier builds gave a's line.
    expect team.answer("a", "7dbf0013a567404828f735ace782226f", `{"type":"harmless"}`).status()
      == 200
    kill()
    start([])

    expect team.releasable() == ["a"]
    page = team.questions()
    expect page.int_at("total") == 1
    expect page.text_at("questions.0.kind") == "term"
      and page.text_at("questions.0.text") == "BLUESKY_LABS"
  })
}

test "saved answers still clear a patch, unless it both removes and adds" with scenarios {
  with_server(() => {
    team = matter_with_ann_and_bo()

    // Answers are saved by id, and these are the ids that earlier builds gave.
    saved: List<(Text, Text, List<Text>)> = [
      (
        "adds",
        diff(["a();"]),
        ["42b52be4cfcaced2af763c602fd9b831", "6e241ddf86104232585ad925c7fe85c9"],
      ),
      ("removes", removal(["c();", "b();"]), ["4d2bfaabb5c8b51c5885913b53933379"]),
      ("renames", rename("old.c", "new.c"), ["50b4bea4c9a474926d821cdf4cb1cac4"]),
      (
        "both",
        removal(["d();"]) + diff(["e();"]),
        ["a50415933730ee493478dad48ab7ccda", "b3e92a5295dea71d9ecb3e876d86cc54"],
      ),
    ]
    for (name, text, ids) in saved {
      _ = team.submit(name, text, [], august_1())
      for n, id in ids {
        expect team.answer(name, id, [by_ann, `{"type":"original"}`][n]).status() == 200
      }
    }

    kill()
    start([])
    expect team.releasable() == ["adds", "removes", "renames"]
    expect team.open_kinds() == ["change"]
  })
}

// Answers are saved by id, and these are the ids that earlier builds gave.
test "saved answers about a header or a message still clear a patch" with scenarios {
  (headers, term, id) = each(
    ("Subject: Falcon fix", "Falcon", "9551777020337c3c7283d07455bababd"),
    ("Subject: =?UTF-8?q?Falcon=20caf=C3=A9?=", "Falcon", "d7668bd07ad4f69ad41d65645d92f5b2"),
    (
      "Subject: =?UTF-8?q?Caf=C3=A9=20Fal?=\n =?UTF-8?q?con?=",
      "Falcon",
      "ddc321994cc69637077f8fcf8f79d876",
    ),
    ("From: =?UTF-8?q?M=C3=BCller?= <m@example.com>", "Müller", "1457d86219427d143940086678003dd8"),
    ("Subject: =?utf-8?q?M=C3=BCller?=", "Müller", "1e6b11f4cb4f2423c98dd40f39c57a96"),
    (
      "Subject: =?ISO-8859-1?q?Blue=20Sky=20caf=E9?=",
      "Blue Sky",
      "9ce0b6420f257ed4089df68db57e0c0a",
    ),
    ("Subject: Fix\n\nNote: Falcon\n  and more", "Falcon", "9ddd7cdec04678ffd5155b754e15e949"),
    ("Subject: Fix\n\nFor M=C3=BCller", "Müller", "9efa389b30cd14ef61b8a5472ffe35c4"),
    ("Subject: Fix\n\nSee \"x=Cat/M\\303\\274ller\"", "Müller", "adcd23a40d58829a3acdfa4a2db41b90"),
  )
  with_server(() => {
    team = matter_with_term(term)
    _ = team.submit("p", mailed(headers))
    expect counts(team.state("p")) == (2, 1)
    expect team.answer("p", id, `{"type":"harmless"}`).status() == 200
    expect team.releasable() == ["p"]
  })
}
