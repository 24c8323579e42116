// Who may own a piece of work, and whether they've let it go.
import json { Json }
import time { Date }
import ./facts { Answer, Answered, Consultant, Contract, Party, Period, Permission }

// Why a party has a say.
// - `contract`: an author was under contract to them when the work was written.
// - `unlisted_author`: they wrote it, and counsel hasn't listed their contracts.
pub type Basis = for_client | copied | contract | unlisted_author
pub Basis is Json

// `since` is the first day of the periods in which the party has a say. Copied material has none,
// as a patch's dates don't tell when that was written.
pub data Stake { party: read Party, basis: Basis, since: Date? }

pub fn runs_during(contract: Contract, period: Period) -> Bool {
  // If they have a day in common, then one of them starts on such a day.
  claim result == (covers(contract, period.from) or period.from <= contract.from <= period.to)

  contract.from <= period.to
    and (contract.to is none or (contract.to is some(end) and period.from <= end))
}

spec fn covers(contract: Contract, day: Date) -> Bool {
  contract.from <= day and match contract.to {
    some(end) => day <= end
    none => true
  }
}

// Whether the party with this key has a say in what the author wrote in any of the periods.
pub spec fn binds(
  key: Text,
  author: Party,
  periods: [Period],
  consultants: Map<Text, Consultant>,
) -> Bool {
  match consultants.get(author.key) {
    none => author.key == key
    some(consultant) => any contract in consultant.contracts {
      contract.client.key == key and any period in periods { runs_during(contract, period) }
    }
  }
}

// Whether the party with this key has a say in the work that the answer describes.
pub spec fn has_say(
  key: Text,
  answer: Answer,
  periods: [Period],
  consultants: Map<Text, Consultant>,
) -> Bool {
  match answer {
    :own_time(work) => any author in work.authors { binds(key, author, periods, consultants) }
    :for_client(work) => work.client.key == key
      or any author in work.authors { binds(key, author, periods, consultants) }
    :copied(source) => source.owner.key == key
    :original | :unknown | :harmless | :confidential => false
  }
}

// Returns the day that the answer's work dates from, if it was written in this period.
pub spec fn dates_from(answer: Answer, period: Period) -> Date? {
  if answer is :copied(_) { none } else { period.from }
}

pub spec fn names(stakes: [Stake], key: Text) -> Bool {
  any stake in stakes { stake.party.key == key }
}

spec fn are_in_order(periods: [Period]) -> Bool {
  every at, period in periods {
    every earlier in periods[..at] { earlier.from <= period.from }
  }
}

fn stakes_of_author(
  author: Party,
  periods: [Period],
  consultants: Map<Text, Consultant>,
) -> List<Stake> {
  proved require are_in_order(periods)

  claim every key: Text {
    names(result, key) == binds(key, author, periods, consultants)
  }

  claim if not periods.is_empty() {
    every permitting: Permitting {
      every key: Text {
        permitting.misses(result, key) == any period in periods {
          binds(key, author, [period], consultants) and not permitting.covers(key, period.from)
        }
      }
    }
  }

  consultant = consultants.get(author.key)
    else return [Stake { party: author, basis: :unlisted_author, since: periods.first()?.from }]

  var stakes = List<Stake>()
  for at, contract in consultant.contracts {
    invariant every permitting: Permitting {
      every key: Text {
        permitting.misses(stakes, key) == any done in consultant.contracts[..at] {
          done.client.key == key and any period in periods {
            runs_during(done, period) and not permitting.covers(key, period.from)
          }
        }
      }
    }

    if periods.first_where(period => runs_during(contract, period)) is some(first) {
      stakes.push(Stake { party: contract.client, basis: :contract, since: first.from })
    }
  }

  stakes
}

fn stakes_of_authors(
  authors: [Party],
  periods: [Period],
  consultants: Map<Text, Consultant>,
) -> List<Stake> {
  proved require are_in_order(periods)

  claim every key: Text {
    names(result, key) == any author in authors { binds(key, author, periods, consultants) }
  }

  claim if not periods.is_empty() {
    every permitting: Permitting {
      every key: Text {
        permitting.misses(result, key) == any period in periods {
          (any author in authors { binds(key, author, [period], consultants) })
            and not permitting.covers(key, period.from)
        }
      }
    }
  }

  var stakes = List<Stake>()
  for author in authors {
    stakes.append(stakes_of_author(author, periods, consultants))
  }

  stakes
}

// Returns everyone who has a say in the work. `periods` are the times when it may have been
// written.
pub fn stakes(
  answer: Answer,
  periods: [Period],
  consultants: Map<Text, Consultant>,
) -> List<Stake> {
  claim every key: Text {
    names(result, key) == has_say(key, answer, periods, consultants)
  }

  claim if not periods.is_empty() {
    every permitting: Permitting {
      every key: Text {
        permitting.misses(result, key) == any period in periods {
          has_say(key, answer, [period], consultants)
            and not permitting.covers(key, dates_from(answer, period))
        }
      }
    }
  }

  in_order = periods.sorted_by(period => period.from)
  match answer {
    :own_time(work) => stakes_of_authors(work.authors, in_order, consultants)
    :for_client(work) => {
      since = in_order.first()?.from
      var found: List<Stake> = [Stake { party: work.client, basis: :for_client, since }]
      found.append(stakes_of_authors(work.authors, in_order, consultants))
      found
    }
    :copied(source) => [Stake { party: source.owner, basis: :copied, since: none }]
    :original | :unknown | :harmless | :confidential => []
  }
}

// Whether the party with this key has let go of work that dates from `since`, in the patch that has
// this version and these dates.
pub spec fn permits(
  key: Text,
  since: Date?,
  version: Text,
  written: Period,
  permissions: [Permission],
) -> Bool {
  any permission in permissions {
    permission.party.key == key and match permission.covers {
      :everything => true
      :versions(versions) => versions.has(version)
      :written(period) => period.from <= written.from
        and written.to <= period.to
        and since is some(day)
        and period.from <= day
    }
  }
}

// The parties who have permitted one patch, by their keys. `outright` has those who did so for
// everything or for its version. `since` has the first day of each one's periods that it fits in.
pub type Permitting { outright: Set<Text> = Set(), since: Map<Text, Date> = Map() }

// A period doesn't cover text that's older than it, so later dates don't free a client's work.
pub fn Permitting.covers(self, key: Text, since: Date?) -> Bool {
  @outright.has(key) or (since is some(day) and @since.get(key) is some(first) and first <= day)
}

// Whether the party with this key has a stake that isn't covered.
pub spec fn Permitting.misses(self, stakes: [Stake], key: Text) -> Bool {
  any stake in stakes { stake.party.key == key and not @covers(key, stake.since) }
}

pub fn permitting(version: Text, written: Period, permissions: [Permission]) -> Permitting {
  claim every key: Text {
    every since: Date? {
      result.covers(key, since) == permits(key, since, version, written, permissions)
    }
  }

  var found = Permitting {}
  for permission in permissions {
    key = permission.party.key
    match permission.covers {
      :everything => { found.outright.add(key) }
      :versions(versions) => if versions.has(version) { found.outright.add(key) }
      :written(period) => if period.contains(written) {
        found.since[key] = min(period.from, found.since.get(key) else period.from)
      }
    }
  }

  found
}

// The harm in taking one answer for another is that someone who has a say is left out.
pub proof fn same_gist_gives_same_say(
  one: Answered,
  other: Answered,
  consultants: Map<Text, Consultant>,
) {
  require one.gist() == other.gist()

  claim every key: Text {
    has_say(key, one.answer, [one.written, one.regrouped_under else one.written], consultants)
      == has_say(
        key,
        other.answer,
        [other.written, other.regrouped_under else other.written],
        consultants,
      )
  }
}
