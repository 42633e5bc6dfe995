// Compares the server with a plain model, which follows each hour by itself. In model/, rules.tests
// is the model, requests.tests takes each of the actions in actions.tests on both, and
// comparisons.tests reads the server back.
import keys { KeyChecks }
import server/scenarios
import ./model/actions { Action, Change, Correction, Length, TermsYear, Verdict, Verdicts, When }
import ./model/comparisons
import ./model/requests
import ./model/rules { Model, first_terms }
import ./scenes

with scenarios
with Keys, KeyChecks = scenes.test_keys()

type Actions = List<Action> where it.size <= 20

fn compare(actions: [Action]) {
  scenes.with_server(() => {
    for name in ["Acme", "Bolt"] { _ = scenes.add_employer(name, first_terms) }
    people = [scenes.add_volunteer("ann"), scenes.add_employee("bo", 1)]
    _ = scenes.employ(people[0], 1, "2020-01-01", "2027-01-31")
    _ = scenes.employ(people[0], 2, "2027-02-01")
    sites = [scenes.add_site("Food Bank"), scenes.add_site("Shelter")]

    var model = Model {}
    for action in actions {
      if action is :gather | :correct(_) { comparisons.expect_same_prospects(model) }
      before = copy model
      requests.take_action(edit model, action, people, sites)
      comparisons.expect_no_new_excess(before, model)
      if action is not :work(_, _, _, _) | :wait_a_month {
        comparisons.expect_same(model, people, sites)
      }
    }

    comparisons.expect_own_views(people)
    comparisons.expect_sound_sheets(model)
    comparisons.expect_days_as_filed(model)
    comparisons.expect_same_stages(model)
  })
}

// Each round ends by gathering, so that even a short list reaches claims and their answers.
test "the server agrees with a model that follows each hour" (first: Actions, second: Actions) {
  set_time_limit(5m)
  ending: List<Action> = [:gather, :answer(0, :pay), :answer(0, :refuse), :gather]
  compare(first + ending + second + ending)
}

test "the server agrees with the model across a new year, a new employer and a cap" {
  compare([
    :work(:ann, :shelter, :february, 8),
    :work(:ann, :food_bank, :early_december, 8),
    :work(:ann, :shelter, :january, 4),
    :work(:bo, :food_bank, :early_december, 2),
    :work(:bo, :shelter, :late_december, 2),
    :gather,
    :answer(0, :refuse),
    :answer(1, :withdraw),
    :wait_a_month,
    :work(:bo, :food_bank, :february, 8),
    :gather,
    :answer(0, :pay),
    :answer(0, :pay),
    :work(:ann, :food_bank, :late_december, 8),
    :gather,
    :answer(1, :refuse),
    :gather,
  ])
}

type Changes = List<(TermsYear, Change)> where it.size <= 6

// Bo has hours in each of three years, so that every change of terms falls among them.
fn compare_under(changes: Changes, lengths: [Length; 5]) {
  var actions: List<Action> = [:enter_terms(2025, :deadline(:long))]
  for (year, change) in changes { actions.push(:enter_terms(year, change)) }
  work = When.all.map(day => Action.work(:bo, :food_bank, day, lengths[Int(day)]))
  compare(actions + work + [:gather] + work + [:gather, :answer(0, :refuse), :gather])
}

test "the server agrees with the model however an employer's terms change" (
  changes: Changes,
  lengths: [Length; 5],
) {
  set_time_limit(5m)
  compare_under(changes, lengths)
}

test "the server agrees with the model however the terms change under claims" (
  changes: Changes,
  removed: TermsYear,
  lengths: [Length; 5],
) {
  set_time_limit(5m)
  var actions: List<Action> = [:enter_terms(2025, :deadline(:long))]
  for day in When.all {
    actions += [Action.work(:bo, :food_bank, day, lengths[Int(day)]), :gather]
  }

  actions.push(:answer(0, :pay))
  for (year, change) in changes { actions.push(:enter_terms(year, change)) }
  compare(actions + [:remove_terms(removed), :undo_payment(0), :remove_terms(2025)])
}

test "hours make blocks together across a year of other terms" {
  between = each(Change.block(4), :cap(:ended), :deadline(:short), :nothing)
  compare_under([(2027, :cap(:high)), (2026, between), (2028, :block(2))], [2, 1, 1, 1, 2])
}

test "a corrected cap or block leaves the claims that were made as they are" {
  compare([
    :enter_terms(2027, :cap(:high)),
    :work(:bo, :food_bank, :late_december, 2),
    :work(:bo, :shelter, :january, 3),
    :gather,
    :enter_terms(2027, :cap(:ended)),
    :enter_terms(2027, :block(2)),
    :gather,
    :answer(0, :withdraw),
    :gather,
  ])
}

// What can happen to claims once they're made.
table Step        | action: Action {
  send_all        | :send_ready(1, :today)
  send_yesterday  | :send_ready(1, :a_day)
  send_last_month | :send_ready(1, :a_month)
  send_newest     | :send_one(0, :today)
  send_older      | :send_one(2, :a_month)
  delete          | :delete_submission(1)
  withdraw_missed | :withdraw_missed
  withdraw        | :answer(1, :withdraw)
  pay             | :answer(2, :pay)
  refuse          | :answer(0, :refuse)
  undo            | :undo_payment(0)
  undo_refusal    | :undo_refusal(0)
  pay_another     | :replace_match(0, [:refuse, :pay, :omit])
  pay_after_all   | :replace_match(0, [:pay, :refuse, :omit])
  set_aside       | :set_aside(1)
  gather          | :gather
  wait            | :wait_a_month
  shorten         | :enter_terms(2026, :deadline(:short))
  lengthen        | :enter_terms(2026, :deadline(:long))
  lower_cap       | :enter_terms(2026, :cap(:low))
  end_program     | :enter_terms(2027, :cap(:ended))
  restore_terms   | :remove_terms(2026)
}

type Steps = List<Step> where it.size <= 16

// It starts with four claims. One is due today, one in a month, and one is on the other employer.
test "the server agrees with the model however claims are sent, missed and answered" (
  steps: Steps,
) {
  set_time_limit(5m)
  claimed: List<Action> = [
    :work(:ann, :food_bank, :early_december, 2),
    :work(:ann, :shelter, :january, 4),
    :work(:ann, :food_bank, :february, 3),
    :work(:bo, :food_bank, :late_december, 3),
    :gather,
    :work(:bo, :shelter, :february, 3),
    :gather,
  ]
  ending: List<Action> = [:withdraw_missed, :gather, :send_ready(1, :today), :send_ready(2, :today)]
  compare(claimed + steps.map(step => step.action) + ending)
}

// Bo has a claim in each year and one that spans both, and they're sent or paid as `held` says.
test "the server agrees with the model whatever follows a cap that's lowered under claims" (
  held: [Bool; 3],
  steps: Steps,
) {
  set_time_limit(5m)
  var actions = List<Action>()
  for at, (december, january) in [(3, 0), (2, 1), (0, 3)] {
    if december > 0 {
      actions.push(:work(:bo, :food_bank, :late_december, december))
    }

    if january > 0 { actions.push(:work(:bo, :shelter, :january, january)) }
    actions += [Action.gather, if held[at] { :send_one(0, :today) } else { :answer(2, :pay) }]
  }

  actions += [Step.lower_cap.action, Action.work(:bo, :food_bank, :february, 6)]
  compare(actions + steps.map(step => step.action) + [:gather])
}

// What can keep a claim from being unpaid or live again, or move its file_by.
table Obstacle | action: Action {
  gather       | :gather
  send         | :send_ready(1, :today)
  move         | :correct(Correction { pick: 0, day: :early_december })
  cut          | :correct(Correction { pick: 0, day: none, length: 2 })
  lower_cap    | :enter_terms(2026, :cap(:low))
  lengthen     | :enter_terms(2026, :deadline(:long))
}

type Obstacles = List<Obstacle> where it.size <= 3

// One match refuses Bo's first claim and pays his second, which are in one year. Ann's is unpaid.
fn compare_replacing(rounds: [(Obstacles, Verdicts)]) {
  var actions: List<Action> = [
    :work(:bo, :food_bank, :late_december, 3),
    :gather,
    :work(:bo, :shelter, :late_december, 3),
    :work(:ann, :food_bank, :january, 3),
    :gather,
    :answer(0, :refuse),
    :replace_match(0, [:refuse, :omit, :pay]),
  ]
  for (obstacles, verdicts) in rounds {
    actions += obstacles.map(obstacle => obstacle.action) + [Action.replace_match(0, verdicts)]
  }

  compare(actions + [:gather])
}

test "the server agrees with the model however a match is replaced" (
  rounds: [(Obstacles, Verdicts); 3],
) {
  set_time_limit(5m)
  compare_replacing(rounds)
}

test "the server agrees with the model whatever becomes of a refused and a paid claim" {
  set_time_limit(5m)
  (obstacle, refused, paid) = (each(Obstacle.all), each(Verdict.all), each(Verdict.all))
  round: (Obstacles, Verdicts) = ([obstacle], [refused, paid, :omit])
  compare_replacing([round])
}

// The second shift is split between two claims, and each step befalls one or both.
test "the server agrees with the model whenever a claimed shift is set aside" {
  set_time_limit(5m)
  (first, second) = (
    each(Step.send_newest, :pay, :refuse, :withdraw, :wait),
    each(Step.send_all, :send_newest, :pay, :refuse, :wait),
  )
  claimed: List<Action> = [
    :work(:bo, :food_bank, :early_december, 2),
    :work(:bo, :shelter, :late_december, 2),
    :gather,
    :work(:bo, :food_bank, :january, 2),
    :gather,
  ]
  set_aside: List<Action> = [:set_aside(0), :set_aside(1), :set_aside(2)]
  ending: List<Action> = [:gather, :bring_back(1), :gather]
  compare(claimed + [first.action] + set_aside + [second.action] + set_aside + ending)
}

type Corrections = List<(Correction, Step)> where it.size <= 8

// It starts with claims that span two years, two hosts and two employers, and with leftovers.
test "the server agrees with the model however shifts are corrected under claims" (
  change: Change,
  corrections: Corrections,
) {
  set_time_limit(5m)
  var actions: List<Action> = [
    :enter_terms(2027, change),
    :work(:ann, :food_bank, :early_december, 2),
    :work(:ann, :shelter, :january, 5),
    :work(:ann, :food_bank, :february, 3),
    :work(:bo, :food_bank, :late_december, 6),
    :work(:bo, :shelter, :february, 4),
    :gather,
  ]
  for (given, step) in corrections { actions += [Action.correct(given), step.action] }
  compare(actions + [:gather])
}

test "the server agrees with the model wherever a claimed shift is moved" {
  (pick, step) = (each(0, 1), each(Step.send_all, :pay, :refuse, :shorten, :lengthen))
  claimed: List<Action> = [
    :work(:bo, :food_bank, :late_december, 6),
    :work(:ann, :food_bank, :january, 4),
    :work(:bo, :shelter, :february, 3),
    :gather,
    step.action,
  ]
  moves = When.all.map(day => Action.correct(Correction { pick, day, start: 12 }))
  compare(claimed + moves.flat_map(move => [move, Action.undo_refusal(0)]) + [:gather])
}
