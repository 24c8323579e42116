// Confidential terms, in lines, mail headers and file names.
import json
import server/scenarios
import ../samples { diff, mailed }
import ./client { Team, april, counts, matter_with_ann, matter_with_term, with_server }

// As written by git format-patch, for a file named Müller.c and a subject with accents.
const escaped_by_git = """
  From: Ann <ann@example.com>
  Subject: [PATCH] =?UTF-8?q?Retry=20when=20the=20caf=C3=A9=E2=80=99s=20link?=
   =?UTF-8?q?=20to=20Project=20Falcon=20drops?=
  MIME-Version: 1.0
  Content-Type: text/plain; charset=UTF-8
  Content-Transfer-Encoding: 8bit

  diff --git "a/M\\303\\274ller.c" "b/M\\303\\274ller.c"
  new file mode 100644
  index 0000000..a4c8098
  --- /dev/null
  +++ "b/M\\303\\274ller.c"
  @@ -0,0 +1 @@
  +x();
  """

// Returns the text of each open question about a term.
fn Team.asked_about_terms(self) -> List<Text> {
  @listed().filter(it => it.kind == "term").map(it => it.text)
}

test "a term that's listed late takes back a patch's clearance" with scenarios {
  with_server(() => {
    team = matter_with_ann()
    _ = team.submit("fix", diff(["call(PROJECT_FALCON)"]), [], april())
    team.answer_all("fix")
    expect team.releasable() == ["fix"]
    _ = team.list_term("Project Falcon")
    expect team.releasable().is_empty()

    team.answer_all("fix", term: `{"type":"confidential"}`)
    expect team.report().json_at("held.0.needs_rewrite")
      == `[{"flaw":"confidential","file":"main.c","line":4}]`
    _ = team.submit("fix", diff(["call(target)"]), [], april())
    team.answer_all("fix")
    expect team.releasable() == ["fix"]
  })
}

test "a line is held until it's answered, however a term's words are joined" with scenarios {
  (term, line) = each(
    ("Blue Sky Labs", "#define BLUESKY_LABS_URL 1"),
    ("Blue Sky Labs", "// for BlueSky Labs"),
    ("Blue Sky Labs", "blue-skylabs"),
    ("Blue Sky Labs", "blue  sky__labs"),
    ("AcmeCorp", "ACME_CORP_KEY = 1;"),
    ("AcmeCorp", "// Acme Corp"),
    ("AcmeCorp", "acme-corp"),
    ("AcmeCorp", "myacmecorp2"),
    ("Acme", "ACME"),
    ("Yıldız", "YILDIZ_API_KEY"),
    ("İpek", "ipek_client()"),
    ("north_star BillingEngine", "NorthStar_billing-engine"),
    ("north_star BillingEngine", "north star billingengine"),
  )
  with_server(() => {
    team = matter_with_term(term)
    team.add_work("a", line: line)
    page = team.questions()
    expect page.int_at("total") == 1
    expect page.json_at("questions.0.terms") == json.encode([term])
    expect team.releasable().is_empty() and team.report().int_at("held.0.open_questions") == 1

    _ = team.answer("a", page.text_at("questions.0.id"), `{"type":"harmless"}`)
    expect team.releasable() == ["a"]
  })
}

test "a line isn't held for words that are missing, out of order or broken" with scenarios {
  (term, line) = each(
    ("Blue Sky Labs", "blue sky"),
    ("Blue Sky Labs", "labs_blue_sky"),
    ("Blue Sky Labs", "blue skies labs"),
    ("AcmeCorp", "acme_core"),
    ("AcmeCorp", "mac_me_corp"),
    ("Acme", "mac menu"),
    ("Acme", "a_c_m_e"),
    ("north_star BillingEngine", "NorthStar_engine"),
  )
  with_server(() => {
    team = matter_with_term(term)
    team.add_work("a", line: line)
    expect team.questions().int_at("total") == 0
    expect team.releasable() == ["a"]
  })
}

test "a confidential line holds what depends on it, until it's rewritten" with scenarios {
  with_server(() => {
    team = matter_with_term("Blue Sky Labs")
    team.add_work("a", line: "BLUESKY_LABS")
    team.add_work("b", depends_on: ["a"], line: "x();")
    team.answer_all("a", term: `{"type":"confidential"}`)
    expect team.releasable().is_empty()
    expect team.report().json_at("advice.0")
      == `{"remedy":{"rewrite":"a"},"unblocks":["a","b"],"unblocks_once_answered":[]}`
  })
}

test "a term is found in a file name or a subject that git has escaped" with scenarios {
  (term, line) = each(("Müller", 8), ("Project Falcon", 2))
  with_server(() => {
    team = matter_with_term(term)
    expect team.submit("a", escaped_by_git).status() == 201
    page = team.questions()
    expect page.int_at("total") > 2
    expect page.json_at("questions.2.terms") == json.encode([term])
    expect page.int_at("questions.2.line") == line
      and page.text_at("questions.2.text").contains(term)
  })
}

test "a term is asked about in a subject that git has folded or encoded" with scenarios {
  (term, written, restored) = each(
    (
      "Project Falcon",
      "Retry the connection when the gateway that we use for Project\n Falcon times out",
      "Retry the connection when the gateway that we use for Project Falcon times out",
    ),
    (
      "Project Falcon",
      "=?utf-8?q?Fix=20for=20M=C3=BCller=20and=20Project=20Falco?=\n =?utf-8?q?n?=",
      "Fix for Müller and Project Falcon",
    ),
    (
      "猎鹰项目",
      """
        =?utf-8?q?=E4=BF=AE=E5=A4=8D=E8=BF=9E=E6=8E=A5=E7=8C=8E?=
         =?utf-8?q?=E9=B9=B0=E9=A1=B9=E7=9B=AE=E7=BD=91=E5=85=B3=E6=97=B6=E7=9A=84?=
         =?utf-8?q?=E8=B6=85=E6=97=B6?=
        """,
      "修复连接猎鹰项目网关时的超时",
    ),
    ("Müller", "=?ISO-8859-1?q?M=FCller=20fix?=", "Müller fix"),
  )
  with_server(() => {
    team = matter_with_term(term)
    expect team.submit("p", mailed("Subject: [PATCH] {written}")).status() == 201
    expect counts(team.state("p")) == (2, 1) and team.releasable().is_empty()
    expect team.asked_about_terms() == ["Subject: [PATCH] {restored}"]
    expect team.questions().json_at("questions.0.terms") == json.encode([term])
    team.answer_all("p")
    expect team.releasable() == ["p"]
  })
}

test "a term is asked about in a file name that has an equals sign" with scenarios {
  folder = each("data/", "data/client=")
  with_server(() => {
    team = matter_with_term("Café Noir")
    _ = team.submit("p", mailed("Subject: Add", folder + `Caf\303\251 Noir/a.csv`))
    asked = team.asked_about_terms()
    expect asked.size == 4 and asked.all(text => text.contains("{folder}Café Noir/a.csv"))
  })
}

test "a subject is shown whole, and asked about again when any of it changes" with scenarios {
  with_server(() => {
    team = matter_with_term("Falcon")
    opening = "Subject: [PATCH] =?UTF-8?q?Falcon:=20fix=20caf=C3=A9=20menu.=20The=20Falco?=\n"
    for ending in ["team asked", "password is hunter2"] {
      _ = team.submit("p", mailed("{opening} =?UTF-8?q?n=20{ending.replace(" ", "=20")}?="))
      expect team.asked_about_terms()
        == ["Subject: [PATCH] Falcon: fix café menu. The Falcon {ending}"]
      expect team.releasable().is_empty()
      team.answer_all("p")
      expect team.releasable() == ["p"]
    }
  })
}

test "a subject in ISO-8859-1 is asked about again if just an accented letter changes"
    with scenarios {
  with_server(() => {
    team = matter_with_term("Blue Sky")
    for (code, letter) in [("E9", "é"), ("E8", "è")] {
      _ = team.submit("p", mailed("Subject: =?ISO-8859-1?q?Blue=20Sky=20caf={code}?="))
      expect team.asked_about_terms() == ["Subject: Blue Sky caf{letter}"]
      team.answer_all("p")
    }

    _ = team.submit("p", mailed("Subject: =?ISO-8859-1?q?Blue=20Sky=20caf=E8?=\n\nMore"))
    expect team.releasable() == ["p"]
  })
}

test "a mail header in another character set is refused" with scenarios {
  with_server(() => {
    reply = matter_with_term("Сокол").submit("p", mailed("Subject: =?KOI8-R?q?=F3=CF=CB=CF=CC?="))
    expect reply.status() == 400 and reply.text_at("message").starts_with("line 3 of the patch")
  })
}
