// The report and its advice, against a plain model.
import json
import server/scenarios { kill, start }
import ../facts { Period }
import ../samples { diff }
import ./client { Team, by_ann, for_acme, matter_with_ann, with_server }
import ./drawn { Month, Name }

// A plain model of a matter with two patches, where `fix` depends on `base`. Each passage is one
// line, Ann wrote all of them, and she was under contract to Acme in March.
type Passage = one | two | falcon

type Origin = own_time | for_acme | unknown
data Version { passage: Passage, other: Passage, month: Month }

type Step =
  | revise(Name, Version)
  | answer(Name, Origin)
  | list_term
  | permit_acme
  | revoke_acme
  | permit_months(Month, Month)
  | crash

type Steps = List<Step> where it.size <= 8

data Model {
  patches: Map<Name, Version> = Map(),
  origins: Map<Passage, (Origin, Month)> = Map(),
  earliest: Map<Passage, Month> = Map(),  // of the patches that have had it since it was answered
  is_term_listed: Bool = false,
  is_term_answered: Bool = false,
  permission: Text? = none,
  periods: List<List<Month>> = [],  // the months of each one that Acme has permitted
}

fn Version.passages(self) -> List<Passage> { Set.of([@passage, @other]).keys() }

fn Model.open_questions(self, version: Version) -> Int {
  asks_term = version.passages().has(:falcon) and @is_term_listed and not @is_term_answered
  2 * version.passages().count(passage => not @origins.has(passage)) + Int(asks_term)
}

fn Model.is_held(self, version: Version, is_permitted: Bool) -> Bool {
  @open_questions(version) > 0 or version.passages().any(passage => {
    (origin, answered_in) = @origins[passage]
    holders = @patches.values().filter(it => it.passages().has(passage))
    first = holders.min_by(it => Int(it.month))?.month else version.month
    checked = [version.month, answered_in, first, @earliest[passage]]
    acmes = checked.filter(month => origin is :for_acme or month is :march)
    fits = @periods.any(months => {
      months.has(version.month)
        and acmes.all(month => months.has(month) or Int(month) > Int(version.month))
    })

    origin is :unknown or not (acmes.is_empty() or is_permitted or fits)
  })
}

fn Model.releasable(self, is_permitted: Bool) -> List<Text> {
  if @is_held(@patches[:base], is_permitted) { return [] }
  if @is_held(@patches[:fix], is_permitted) { ["base"] } else { ["base", "fix"] }
}

fn Model.take_step(edit self, team: Team, step: Step) {
  match step {
    :revise(name, version) => {
      text = diff(version.passages().map(passage => passage.name))
      depends_on: List<Text> = if name is :fix { ["base"] } else { [] }
      status = team.submit(name.name, text, depends_on, version.month.written()).status()
      expect status == if @patches.has(name) { 200 } else { 201 }
      @patches[name] = version
    }
    :answer(name, origin) => {
      given = [by_ann, for_acme, `{"type":"unknown"}`][Int(origin)]
      team.answer_all(name.name, given)
      version = @patches[name]
      for passage in version.passages() {
        _ = @origins.get_or_insert(passage, (origin, version.month))
        if passage is :falcon and @is_term_listed { @is_term_answered = true }
      }
    }
    :list_term => {
      expect team.list_term("Falcon").status() == if @is_term_listed { 409 } else { 201 }
      @is_term_listed = true
    }
    :permit_acme => if @permission is none { @permission = team.permit("acme").text_at("id") }
    :revoke_acme => if @permission.take() is some(id) {
      expect team.counsel.delete("{team.path}/permissions/{id}").status() == 204
    }
    :permit_months(one, other) => {
      months =
        Month.all.filter(it => min(Int(one), Int(other)) <= Int(it) <= max(Int(one), Int(other)))
      covered = Period { from: months[0].written().from, to: months[months.size - 1].written().to }
      expect team.permit("acme", :written(covered)).status() == 201
      @periods.push(months)
    }
    :crash => {
      kill()
      start([])
    }
  }

  for version in @patches.values() {
    for passage in version.passages().filter(it => @origins.has(it)) {
      @earliest[passage] = version.month.or_earlier(@earliest.get(passage) else version.month)
    }
  }
}

test "the questions, the report and its advice agree with a plain model" (
  base: Version,
  fix: Version,
  origin: Origin,
  steps: Steps,
) with scenarios {
  set_time_limit(2m)
  with_server(() => {
    team = matter_with_ann()
    var model = Model {}
    model.take_step(team, :revise(:base, base))
    model.take_step(team, :revise(:fix, fix))
    opening: List<Step> = [:answer(:base, :own_time), :answer(:fix, origin)]
    for step in opening + steps {
      model.take_step(team, step)
      releasable = model.releasable(model.permission is not none)
      expect team.releasable() == releasable
      for name, version in model.patches {
        expect team.questions("patch={name.name}").int_at("total") == model.open_questions(version)
      }

      gained = model.releasable(true).filter(name => not releasable.has(name))
      advice = `{"remedy":{"permission":"Acme"},"unblocks":` + json.encode(gained)
      if not gained.is_empty() { expect team.report().json_at("advice.0").starts_with(advice) }
    }
  })
}
