// A statement's exceptions, and the lines that they set apart.
import server/scenarios
import ../samples { diff }
import ./client {
  april, ask_about_vendor, august_1, counts, for_acme, matter_with_ann, matter_with_ann_and_bo,
  matter_with_p, net_then_vendor, original, vendor_is_zeds, with_server,
}
import ./drawn { Letters, scattered }

test "an exception gives a folder another answer" with scenarios {
  with_server(() => {
    team = matter_with_p()
    expect counts(team.state("p", vendor_is_zeds)) == (7, 0)
    expect team.report().json_at("held.0.needs_permission")
      == `[{"party":"Zed","basis":"copied","line":12}]`

    _ = team.submit("twice", diff(["x();"], "net.c") + diff(["x();"], "vendor/z.c"), [], august_1())
    expect counts(team.state("twice", vendor_is_zeds)) == (1, 1)
    expect team.left_open("twice") == ["copying 4"]
  })
}

test "an exception leaves a folder to be asked about" with scenarios {
  with_server(() => {
    team = matter_with_p()
    expect counts(team.state("p", ask_about_vendor)) == (6, 1)
    expect team.left_open("p") == ["copying 12"]
  })
}

test "an exception for part of a passage leaves it open, and the change too" with scenarios {
  with_server(() => {
    team = matter_with_p()
    for_bolt = for_acme.replace("Acme", "Bolt")
    except = `"except":[{"lines":{"from":6,"to":8},"origin":` + for_bolt + "}]"
    expect counts(team.state("p", except)) == (5, 2)
    expect team.left_open("p") == ["origin 5", "change 1"]
    expect team.report().json_at("held.0.needs_permission")
      == `[{"party":"Bolt","basis":"for_client","line":8}]`
  })
}

test "a revision doesn't bring a line that was set apart under the general answer" with scenarios {
  drafts: List<(List<Text>, List<Text>, List<Text>, List<Text>)> = [
    (["x\ny"], ["y"], ["x", "y"], ["y"]),
    (["y"], ["y\nz"], ["y"], ["y", "z"]),
    (["y"], ["y\nz"], ["y"], ["y"]),
    (["x\ny"], ["y\nz"], ["x", "y"], ["y"]),
    (["y", "y"], ["y\ny"], ["y\ny"], ["y", "y"]),
  ]
  (net, vendor, revised_net, revised_vendor) = drafts[each(0..5)]
  except = each(ask_about_vendor, vendor_is_zeds)
  with_server(() => {
    team = matter_with_ann_and_bo()
    _ = team.submit("p", net_then_vendor(net, vendor), [], august_1())
    expect team.state("p", except).status() == 201
    _ = team.submit("p", net_then_vendor(revised_net, revised_vendor), [], august_1())
    expect team.releasable().is_empty()

    // If the exception answered for just this passage, that answer stands.
    page = team.questions()
    is_open = any at in 0..page.int_at("total") {
      page.text_at("questions.{at}.kind") == "copying"
        and page.text_at("questions.{at}.text") == "y"
    }

    expect is_open == (vendor != ["y"] or except == ask_about_vendor)
  })
}

test "a split in another patch doesn't bring a set-apart line under the general answer"
    with scenarios {
  with_server(() => {
    team = matter_with_ann_and_bo()
    _ = team.submit("p", net_then_vendor(["x\ny"], ["y"]), [], august_1())
    _ = team.submit("backport", diff(["x\ny"]), [], august_1())
    expect counts(team.state("p", ask_about_vendor)) == (3, 1)
    _ = team.submit("backport", diff(["x", "y"]), [], august_1())
    expect team.left_open("p") == ["copying 9"]
  })
}

test "a set-apart line that leaves, and comes back in an answered passage, shares its answer"
    with scenarios {
  with_server(() => {
    team = matter_with_ann_and_bo()
    _ = team.submit("p", net_then_vendor(["x\ny"], ["y"]), [], august_1())
    expect counts(team.state("p", ask_about_vendor)) == (3, 1)
    _ = team.submit("p", diff(["x\ny"], "net.c"), [], august_1())
    expect team.submit("p", net_then_vendor(["x\ny"], ["x\ny"]), [], august_1()).status() == 200
    expect team.left_open("p").is_empty() and team.releasable() == ["p"]
  })
}

test "a line in common with an exception doesn't disturb a split" with scenarios {
  vendor = each("z\nend", "Z\nend")
  with_server(() => {
    team = matter_with_ann_and_bo()
    _ = team.submit("p", net_then_vendor(["a\nb\nend"], ["z\nend"]), [], august_1())
    expect counts(team.state("p", vendor_is_zeds)) == (4, 0)
    _ = team.submit("p", net_then_vendor(["a", "b\nend"], [vendor]), [], august_1())
    expect team.left_open("p").size == if vendor == "z\nend" { 0 } else { 2 }
  })
}

type Layouts = List<(u8, u8)> where it.size <= 3

test "however each file's lines are regrouped, none in an excepted file is called original" (
  files: [Letters; 2],
  first: (u8, u8),
  layouts: Layouts,
  is_asked: Bool,
) with scenarios {
  set_time_limit(2m)
  with_server(() => {
    team = matter_with_ann()
    for turn, (net_seed, vendor_seed) in [first] + layouts {
      vendor = scattered(files[1], vendor_seed)
      _ = team.submit("p", net_then_vendor(scattered(files[0], net_seed), vendor), [], april())
      if turn == 0 {
        _ = team.state("p", if is_asked { ask_about_vendor } else { vendor_is_zeds })
      }

      page = team.questions("answered=true")
      for at in 0..page.int_at("total") {
        if vendor.has(page.text_at("questions.{at}.text")) {
          expect page.json_at("questions.{at}.given.answer") != original
        }
      }
    }
  })
}
