import ./samples { diff, removal, rename }

const hunk = "@@ -0,0 +1 @@\n+x\n"

fn renamed(text: Str) -> List<Text> { found_in(patch_text.parse(text)) }

test "a rename is found however its lines give the two names" {
  text = each(
    "diff --git a/old.c b/new.c\nrename from old.c\nrename to new.c\n",
    "diff --git a/old.c b/new.c\r\nrename from old.c\r\nrename to new.c\r\n",
    "diff --git a/old.c b/old.c\nrename new new.c\nrename old old.c\n",
    "diff --git a/old.c b/old.c\n--- a/old.c\n+++ b/new.c\n",
    "diff --git a/old.c b/new.c\n",
  )
  other = "diff --git a/main.c b/main.c\n" + diff(["x"])
  expect renamed(other + text + other) == ["rename from old.c\nrename to new.c"]
}

test "moving a file to another folder renames it, even if it's also edited" {
  expect renamed(rename("lib/x", "src/x") + "--- a/lib/x\n+++ b/src/x\n{hunk}")
    == ["rename from lib/x\nrename to src/x"]
}

test "creating, deleting, copying or editing a file doesn't rename it" {
  texts: List<Text> = [
    "diff --git a/x b/x\nnew file mode 100644\n--- /dev/null\n+++ b/x\n{hunk}",
    "diff --git a/x b/x\ndeleted file mode 100644\n--- a/x\n+++ /dev/null\n@@ -1 +0,0 @@\n-x\n",
    "diff --git a/x b/y\ncopy from x\ncopy to y\n--- a/x\n+++ b/y\n{hunk}",
    "diff --git a/my file b/my file\n--- a/my file\t\n+++ b/my file\t\n{hunk}",
    "diff --git a/my file b/my file\nold mode 100644\nnew mode 100755\n",
    "diff --git \"a/M\\303\\274\" \"b/M\\303\\274\"\nnew file mode 100644\n",
    "diff --git x x\n--- x\n+++ x\n{hunk}",
    "--- x.orig\t2026-03-01\n+++ x\t2026-03-02\n{hunk}",
  ]
  for text in texts { expect renamed(text) == [] }
}

test "a commit message or a hunk that speaks of a rename doesn't rename a file" {
  expect renamed("rename from x\nrename to y\ndiff --git a/main.c b/main.c\n" + diff(["x"])) == []
  expect renamed(diff([rename("x", "y")]) + removal(rename("x", "y").lines())) == []
}
