import keys { KeyChecks }
import server/scenarios
import ./scenes {
  Person, Site, filed_shifts, gathered, just_short, prospects, set_terms, usual_terms, work,
}
import ./terms { Terms }

with scenarios
with Keys, KeyChecks = scenes.test_keys()

// Ann has 480 minutes left from 2026-12-10, good until 2027-03-10, when these terms are entered.
fn with_leftovers(terms_of_2027: Terms, scene: fn(Person, Site)) {
  scenes.with_server(() => {
    (food_bank, acme) = (scenes.add_site("Food Bank"), scenes.add_employer("Acme"))
    ann = scenes.add_employee("ann", acme)
    _ = work(ann, food_bank, "2026-12-10", 1080)
    expect gathered(asked) == ["250.00 2027-03-10"]
    expect set_terms(acme, 2027, terms_of_2027).status() == 204
    scene(ann, food_bank)
  })
}

const asked: [Str] = ["amount", "file_by"]
const spare: [Str] = ["spare_minutes", "next_deadline", "claimable"]
const next_grant: [Str] = ["next_grant.minutes_short", "next_grant.by"]

test "leftovers join the hours of new terms that have the same block and grant" {
  with_leftovers(each(usual_terms, Terms { ..usual_terms, yearly_cap: 1000 }), (ann, food_bank) => {
    _ = work(ann, food_bank, "2027-01-08", 120)
    expect prospects(spare) == ["600 2027-03-10 250.00"]
    expect gathered(asked) == ["250.00 2027-03-10"]
    expect filed_shifts(2, ["day", "minutes", "amount"])
      == ["2026-12-10 480 200.00", "2027-01-08 120 50.00"]
  })
}

test "leftovers make a volunteer just short before any work under the new terms" {
  with_leftovers(Terms { ..usual_terms, yearly_cap: 1000 }, (_, _) => {
    expect just_short(next_grant) == ["120 2027-03-10"]
  })
}

test "a higher cap this year makes no room for last year's leftovers" {
  with_leftovers(Terms { ..usual_terms, yearly_cap: 1000 }, (ann, food_bank) => {
    _ = work(ann, food_bank, "2026-12-11", 600)
    expect gathered(asked) == ["250.00 2027-03-10"]
    _ = work(ann, food_bank, "2027-01-08", 120)
    expect gathered(asked).is_empty()
    expect just_short(next_grant, "?within_minutes=600") == ["480 2027-04-08"]

    for day in ["2027-01-09", "2027-01-10"] { _ = work(ann, food_bank, day, 1140) }
    expect gathered(asked) == ["1000.00 2027-04-08"]
    expect filed_shifts(3, ["day", "minutes", "amount"])
      == ["2027-01-08 120 50.00", "2027-01-09 1140 475.00", "2027-01-10 1140 475.00"]
  })
}

test "hours under a cap of 0 don't complete last year's block" {
  with_leftovers(Terms { ..usual_terms, yearly_cap: 0 }, (ann, food_bank) => {
    _ = work(ann, food_bank, "2027-01-08", 120)
    expect gathered(asked).is_empty()
    expect just_short(next_grant, "?within_minutes=600").is_empty()
  })
}

test "a newer hour's deadline counts if it comes first" {
  with_leftovers(Terms { ..usual_terms, deadline_days: 30 }, (ann, food_bank) => {
    _ = work(ann, food_bank, "2027-02-01", 120)
    expect prospects(spare) == ["600 2027-03-03 250.00"]
    expect gathered(asked) == ["250.00 2027-03-03"]
  })
}

test "the next grant is due by the earliest deadline of the leftovers that it would use" {
  with_leftovers(Terms { ..usual_terms, deadline_days: 5 }, (ann, food_bank) => {
    expect just_short(next_grant) == ["120 2027-03-10"]
    _ = work(ann, food_bank, "2027-02-27", 60)
    expect just_short(next_grant) == ["60 2027-03-04"]
  })
}

test "an hour past its own deadline doesn't join older ones that are still open" {
  with_leftovers(Terms { ..usual_terms, deadline_days: 30 }, (ann, food_bank) => {
    _ = work(ann, food_bank, "2027-01-08", 120)
    expect gathered(asked).is_empty()
    expect prospects(spare) == ["480 2027-03-10 0.00"]
    expect just_short(next_grant) == ["120 2027-03-10"]
  })
}

test "hours stay apart if the block or the grant differs" {
  changed =
    each(Terms { ..usual_terms, per_block: 300 }, Terms { ..usual_terms, block_minutes: 300 })
  with_leftovers(changed, (ann, food_bank) => {
    _ = work(ann, food_bank, "2027-01-08", 120)
    expect gathered(asked).is_empty()
    expect prospects(spare) == ["480 2027-03-10 0.00", "120 2027-04-08 0.00"]
  })
}

test "gathering twice earns as much as gathering once, for a year that's worked exactly to its cap" {
  gathers_early = each(false, true)
  scenes.with_server(() => {
    food_bank = scenes.add_site("Food Bank")
    acme = scenes.add_employer("Acme", Terms { ..usual_terms, deadline_days: 730 })
    ann = scenes.add_employee("ann", acme)
    _ = work(ann, food_bank, "2025-12-20", 200)
    _ = work(ann, food_bank, "2026-06-01", 1200)
    if gathers_early { expect gathered(asked) == ["500.00 2027-12-20"] }

    _ = work(ann, food_bank, "2027-01-08", 400)
    expect gathered(asked)
      == [if gathers_early { "250.00 2028-05-31" } else { "750.00 2027-12-20" }]
  })
}

test "claimed hours use up their year's cap even once they're past their deadline" {
  scenes.with_server(() => {
    food_bank = scenes.add_site("Food Bank")
    acme = scenes.add_employer("Acme", Terms { ..usual_terms, deadline_days: 730 })
    ann = scenes.add_employee("ann", acme)
    _ = work(ann, food_bank, "2026-01-01", 600)
    expect gathered(asked) == ["250.00 2028-01-01"]

    // Now only 2026's last day is still open.
    expect set_terms(acme, 2020, Terms { ..usual_terms, deadline_days: 60 }).status() == 204
    _ = work(ann, food_bank, "2026-12-31", 1200)
    expect gathered(asked) == ["250.00 2027-03-01"]
  })
}
