// The dates that a passage is checked on, as its patches come, change and go.
import random
import tasks
import server/scenarios { kill, start }
import ../samples { diff, march, period }
import ./client {
  Team, april, august_1, by_ann, counts, march_1, matter_with_ann, matter_with_ann_and_bo, on,
  with_server,
}
import ./drawn { Month, Name, any_layout, grouping }

// A passage is answered in `later`, of August, and then turns up in `early`, of March.
fn matter_with_shared_passage() -> Team {
  team = matter_with_ann_and_bo()
  _ = team.submit("later", diff(["retry();"]), [], august_1())
  team.answer_all("later")
  _ = team.submit("early", diff(["retry();"], "other.c"), [], march_1())
  expect team.held_for_acme() == ["early", "later"] and team.earliest("later") is none
  team
}

test "neither later dates nor an old permission clears a client's text" with scenarios {
  with_server(() => {
    team = matter_with_ann()
    version = team.submit("fix", diff(["a"])).text_at("version")
    team.answer_all("fix")
    _ = team.submit("fix", diff(["a"]), [], april())
    expect team.releasable().is_empty()

    _ = team.permit("Acme", :versions([version]))
    expect team.releasable() == ["fix"]
    _ = team.submit("fix", diff(["a", "more"]))
    team.answer_all("fix")
    expect team.releasable().is_empty()
  })
}

test "identical text belongs to whoever owned it first" with scenarios {
  with_server(() => {
    team = matter_with_ann()
    _ = team.submit("later", diff(["shared"]), [], april())
    team.answer_all("later")
    _ = team.submit("under-contract", diff(["shared"]))
    expect team.releasable().is_empty()

    _ = team.submit("first", diff(["shared"]), [], period("2026-01-01", "2026-01-31"))
    expect team.releasable() == ["first", "later"]
  })
}

test "a withdrawn patch's dates hold its passage, until that's answered again" with scenarios {
  with_server(() => {
    team = matter_with_shared_passage()
    team.withdraw("early")
    kill()
    start([])
    expect team.held_for_acme() == ["later"]
    expect team.earliest("later") == march_1()

    team.answer_again("later")
    expect team.releasable() == ["later"] and team.earliest("later") is none
  })
}

test "rewriting the earliest patch clears only that patch, as advised" with scenarios {
  with_server(() => {
    team = matter_with_shared_passage()
    expect team.report().body.contains(`{"remedy":{"rewrite":"early"},"unblocks":["early"],`)
    _ = team.submit("early", diff(["again();"], "other.c"), [], on("2026-09-01"))
    team.answer_all("early")
    expect team.releasable() == ["early"] and team.held_for_acme() == ["later"]
  })
}

test "extending the earliest patch's dates clears nothing" with scenarios {
  with_server(() => {
    team = matter_with_shared_passage()
    _ = team.submit("early", diff(["retry();"], "other.c"), [], period("2026-03-01", "2026-09-05"))
    expect team.held_for_acme() == ["early", "later"]
  })
}

test "a passage keeps its earliest dates while no patch has it" with scenarios {
  names = each(["early", "later"], ["later", "early"])
  with_server(() => {
    team = matter_with_shared_passage()
    for name in names { team.withdraw(name) }
    _ = team.submit("later", diff(["retry();"]), [], august_1())
    expect team.held_for_acme() == ["later"]
  })
}

test "a withdrawn patch's dates give way to those of a patch that's earlier still" with scenarios {
  with_server(() => {
    team = matter_with_shared_passage()
    team.withdraw("early")
    _ = team.submit("first", diff(["retry();"]), [], on("2025-12-01"))
    expect team.releasable() == ["first", "later"] and team.earliest("later") is none
  })
}

test "a second statement doesn't drop the dates of a withdrawn patch" with scenarios {
  with_server(() => {
    team = matter_with_ann_and_bo()
    _ = team.submit("later", diff(["retry();"]), [], august_1())
    expect counts(team.state("later")) == (2, 0)
    _ = team.submit("early", diff(["retry();"]), [], march_1())
    expect counts(team.state("early")) == (0, 0)
    team.withdraw("early")
    expect counts(team.state("later")) == (0, 0) and team.held_for_acme() == ["later"]
  })
}

test "splitting a passage doesn't free it from the dates of an earlier patch" with scenarios {
  (name, written) = each(("later", april()), ("under-contract", march()))
  with_server(() => {
    team = matter_with_ann()
    _ = team.submit("later", diff(["a\nb"]), [], april())
    team.answer_all("later")
    _ = team.submit("under-contract", diff(["a\nb"]))
    expect team.submit(name, diff(["a", "b"]), [], written).status() == 200
    expect team.releasable().is_empty() and team.questions().int_at("total") == 0
  })
}

test "the dates that a split keeps are shown, and answering again drops them" with scenarios {
  with_server(() => {
    team = matter_with_ann()
    _ = team.submit("fix", diff(["a\nb"]), [], april())
    team.answer_all("fix")
    _ = team.submit("misdated", diff(["a\nb"]))
    _ = team.submit("fix", diff(["b\na"]), [], april())
    _ = team.engineer.delete("{team.path}/patches/misdated")
    page = team.questions("answered=true")
    expect page.text_at("questions.0.given.earliest.to") == "2026-03-31"
    expect team.releasable().is_empty()

    _ = team.answer("fix", page.text_at("questions.0.id"), by_ann)
    expect team.releasable() == ["fix"]
  })
}

test "the dates that a split keeps aren't displaced by those of a withdrawn patch" with scenarios {
  with_server(() => {
    team = matter_with_ann_and_bo()
    _ = team.submit("later", diff(["a\nb"]), [], august_1())
    team.answer_all("later")
    _ = team.submit("early", diff(["a\nb"]), [], march_1())
    _ = team.submit("later", diff(["a", "b"]), [], august_1())
    _ = team.submit("first", diff(["a", "b"]), [], on("2025-12-01"))
    for name in ["early", "first"] { team.withdraw(name) }
    expect team.held_for_acme() == ["later"]
  })
}

test "a patch's withdrawal that races a split with later dates clears nothing" with scenarios {
  (split, withdrawn) = each(("early", "later"), ("later", "early"))
  with_server(() => {
    team = matter_with_ann_and_bo()
    _ = team.submit("later", diff(["a\nb"]), [], august_1())
    team.answer_all("later")
    _ = team.submit("early", diff(["a\nb"]), [], march_1())
    statuses = simulate(only: [], () => tasks.map_index(2, i => {
      if i == 0 {
        return team.engineer.delete("{team.path}/patches/{withdrawn}").status()
      }

      team.submit(split, diff(["a", "b"]), [], on("2026-09-01")).status()
    }))

    expect statuses == [204, 200] and team.held_for_acme() == [split]
  })
}

test "earlier dates hold a passage that was split before they were given" with scenarios {
  is_corrected = each(true, false)
  with_server(() => {
    team = matter_with_ann_and_bo()
    if is_corrected { team.put("p", "a b") }
    team.put("q", "a b")
    team.answer_all("q")
    team.put("q", "a|b")
    team.put("p", "a b", march_1())
    expect team.held_for_acme() == ["p", "q"] and team.earliest("q") == march_1()
  })
}

test "earlier dates hold a joined passage when it's first answered" with scenarios {
  (is_withdrawn, is_stated) = (each(true, false), each(true, false))
  with_server(() => {
    team = matter_with_ann_and_bo()
    team.put("old", "a b", march_1())
    team.put("p", "a b|c")
    for name in ["old", "p"] { team.answer_all(name) }
    if is_withdrawn { team.withdraw("old") }
    team.put("p", "a b c")
    expect team.left_open("p") == ["origin 4"]

    kill()
    start([])
    if is_stated { _ = team.state("p") } else { team.answer_all("p") }
    expect team.held_for_acme().has("p") and team.earliest("p") == march_1()
    if is_withdrawn {
      team.answer_again("p")
      expect team.releasable() == ["p"]
    }
  })
}

test "earlier dates hold the passage that a patch had before it was split and redated"
    with scenarios {
  with_server(() => {
    team = matter_with_ann_and_bo()
    for name in ["p", "q"] { team.put(name, "a b") }
    team.answer_all("q")
    team.put("q", "a|b")

    // A patch that never had the whole passage doesn't date it.
    team.put("half", "a", march_1())
    expect team.releasable() == ["p"]
    team.put("q", "a|b", march_1())
    expect team.held_for_acme() == ["half", "p", "q"]
  })
}

test "earlier dates outlast an answer that a join withdraws" with scenarios {
  with_server(() => {
    team = matter_with_ann_and_bo()
    team.put("q", "a b", march_1())
    team.answer_all("q")
    for (name, layout) in [("q", "a b"), ("p", "a|b")] { team.put(name, layout) }
    team.answer_all("p")
    team.put("p", "a b")
    team.answer_all("p")
    expect team.held_for_acme() == ["p", "q"]
  })
}

test "earlier dates wait for a passage that's answered by a copy" with scenarios {
  with_server(() => {
    team = matter_with_ann_and_bo()
    team.put("old", "a|b", march_1())
    for layout in ["a|b", "a b"] { team.put("p", layout) }
    team.put("q", "b a")
    team.answer_all("q")
    team.put("q", "a b")
    expect team.held_for_acme() == ["p", "q"]
  })
}

test "earlier dates don't reach another function's halves by its closing brace" with scenarios {
  comes_first = each(true, false)
  with_server(() => {
    team = matter_with_ann_and_bo()
    if comes_first { team.put("old", "f1 f2 }", march_1()) }
    for layout in ["f1 f2 }|g1 g2 }", "f1|f2 }|g1|g2 }"] {
      team.put("p", layout)
      team.answer_all("p")
    }

    team.put("old", "f1 f2 }", march_1())
    team.put("f", "f2 }")
    team.put("g", "g2 }")
    expect team.held_for_acme() == ["f", "old", "p"] and team.releasable() == ["g"]
  })
}

test "answering again drops a split's inherited dates, until their patch is submitted again"
    with scenarios {
  with_server(() => {
    team = matter_with_ann_and_bo()
    team.put("q", "a b")
    team.answer_all("q")
    team.put("q", "a|b")
    team.put("p", "a b", march_1())
    for id in team.origins("q") {
      expect team.held_for_acme() == ["p", "q"]
      expect team.answer("q", id, by_ann).status() == 200
    }

    expect team.releasable() == ["q"] and team.held_for_acme() == ["p"]
    team.put("p", "a b", march_1())
    expect team.held_for_acme() == ["p", "q"]
  })
}

test "a function is released once the older one that was split beside it is dropped"
    with scenarios {
  with_server(() => {
    team = matter_with_ann_and_bo()
    team.put("p", "f1 f2 }|g1 g2 }")
    team.answer_all("p")
    team.put("old", "f1 f2 }", march_1())
    team.withdraw("old")
    team.put("p", "f1|f2 }|g1|g2 }")
    expect team.held_for_acme() == ["p"]
    team.put("p", "g1|g2 }")
    expect team.releasable() == ["p"]
  })
}

test "earlier dates hold a passage whose split they race" with scenarios {
  with_server(() => {
    team = matter_with_ann_and_bo()
    for name in ["p", "q"] { team.put(name, "a b") }
    team.answer_all("q")
    _ = simulate(only: [], () => tasks.map_index(2, i => {
      if i == 0 { team.put("p", "a b", march_1()) } else { team.put("q", "a|b") }
    }))

    expect team.held_for_acme() == ["p", "q"]
  })
}

test "a further copy of a line doesn't free a join from its dates" with scenarios {
  with_server(() => {
    team = matter_with_ann_and_bo()
    team.put("p", "a|b", march_1())
    team.answer_all("p")
    team.put("p", "a b|b a")
    team.answer_all("p")
    expect team.held_for_acme() == ["p"]
  })
}

type Event = submit(Name, Month) | rewrite(Name, Month) | withdraw(Name) | answer_again(Name)
type Events = List<Event> where it.size <= 8

// A plain model of one answered text: the patches that have it, and all the dates that it has had.
data Timeline { holders: Map<Name, Month>, answered_in: Month, since_answered: List<Month> }

fn first_of(months: [Month]) -> Month { months.min_by(it => Int(it)) else panic("it has dates") }

fn Timeline.follow(edit self, team: Team, text: Str, event: Event) {
  match event {
    :submit(name, month) => {
      _ = team.submit(name.name, text, [], month.written())
      @holders[name] = month
      @since_answered.push(month)
    }
    :rewrite(name, month) => {
      _ = team.submit(name.name, diff(["other"]), [], month.written())
      _ = @holders.swap_remove(name)
    }
    :withdraw(name) => if @holders.swap_remove(name) is not none { team.withdraw(name.name) }
    :answer_again(name) => if @holders.get(name) is some(month) {
      team.answer_again(name.name)
      @answered_in = month
      @since_answered = @holders.values()
    }
  }
}

test "whatever becomes of its patches, text is checked on the earliest dates since its answer" (
  is_removal: Bool,
  months: [Month; 2],
  events: Events,
) with scenarios {
  set_time_limit(2m)
  with_server(() => {
    team = matter_with_ann()
    text: Text = if is_removal { "--- a/x\n+++ b/x\n@@ -1 +0,0 @@\n-a\n" } else { diff(["a\nb"]) }
    var model = Timeline { holders: Map(), answered_in: months[0], since_answered: [] }
    model.follow(team, text, :submit(:fix, months[0]))
    team.answer_all("fix")
    opening: List<Event> = [:submit(:base, months[1])]
    for event in opening + events {
      model.follow(team, text, event)
      for name, month in model.holders {
        (first, earliest) = (first_of(model.holders.values()), first_of(model.since_answered))
        is_acmes = [month, model.answered_in, first, earliest].has(:march)
        expect team.held_for_acme().has(name.name) == is_acmes
        expect team.releasable().has(name.name) != is_acmes

        is_shown = earliest != first and earliest != model.answered_in
        expect team.earliest(name.name) == if is_shown { some(earliest.written()) } else { none }
      }
    }
  })
}

// Another patch has one of the passages for a while, and then the lines are regrouped.
data Round { passage: u8, month: Month, seed: u8 }
type Rounds = List<Round> where it.size <= 4

test "each line takes a withdrawn patch's dates wherever it moves, and nothing is asked" (
  first: u8,
  rounds: Rounds,
) with scenarios {
  set_time_limit(2m)
  with_server(() => {
    team = matter_with_ann()
    var passages = grouping(first), earliest = Map<Text, Month>()
    _ = team.submit("fix", diff(passages), [], april())
    team.answer_all("fix")
    for round in rounds {
      shared = passages[round.passage % passages.size]
      _ = team.submit("other", diff([shared]), [], round.month.written())
      team.withdraw("other")
      for line in shared.split('\n') {
        earliest[line] = round.month.or_earlier(earliest.get(line) else round.month)
      }

      passages = grouping(round.seed)
      expect team.submit("fix", diff(passages), [], april()).status() == 200
      expect team.questions().int_at("total") == 0
      expect team.releasable().is_empty() == earliest.values().has(:march)
    }
  })
}

type Turn = date_in_march | regroup | answer | answer_alike

// `base` and `fix` start with the same lines, and the turns come in any order. Had nothing been
// regrouped, March's dates on either would hold both.
test "however lines are regrouped, and whenever their dates and answers come, they're held" (
  seed: u64,
) with scenarios {
  set_time_limit(2m)
  with_server(() => {
    team = matter_with_ann_and_bo()
    var rng = random.new(seed)
    first = any_layout(edit rng)
    var layouts = [copy first, copy first], dates = [august_1(), august_1()]
    for name in Name.all { team.put(name.name, first) }

    var turns = Turn.all + List.filled(3, Turn.regroup)
    rng.shuffle(edit turns)
    for turn in turns {
      at = rng.below(2)
      match turn {
        :date_in_march => dates[at] = march_1()
        :regroup => layouts[at] = any_layout(edit rng)
        :answer => team.answer_all(Name.all[at].name)
        :answer_alike => {
          team.put("other", any_layout(edit rng))
          team.answer_all("other")
          team.withdraw("other")
        }
      }

      team.put(Name.all[at].name, layouts[at], dates[at])
    }

    for name in Name.all { team.answer_all(name.name) }
    expect team.held_for_acme() == ["base", "fix"]

    // Each line is held by itself too, wherever it has got to.
    at = if dates[0] == august_1() { 0 } else { 1 }
    for passage in layouts[at].split('|') {
      team.put("part", passage)
      expect team.held_for_acme().has("part")
      team.withdraw("part")
    }
  })
}
