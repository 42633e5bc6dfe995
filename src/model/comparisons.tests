// Reads the server's lists, sheets and balances, and expects them to agree with the model.
import csv
import json
import time { Date }
import ../money { Money }
import ../scenes { Person, Site, coordinator }
import ./actions { Where }
import ./rules { Model }

pub fn expect_same(model: Model, people: [Person], sites: [Site]) {
  listed = coordinator().get("/claims")
  expect listed.int_at("items.size") == model.claims.size
  for at, made in model.claims {
    expect listed.int_at("items.{at}.volunteer_id") == people[Int(made.who)].id
    expect listed.int_at("items.{at}.employer_id") == made.employer_id
    expect listed.json_at("items.{at}.amount") == "{made.hours * 10}.00"
    expect listed.text_at("items.{at}.file_by") == "{made.file_by}"
    expect listed.text_at("items.{at}.status") == made.status
    shown = listed.json_at("items.{at}")
    expect scenes.field_of(shown, "stage") == model.stage(at)
    expect scenes.field_of(shown, "sent_on") == (model.sent_on(at).map(day => "{day}") else "-")
  }

  fields = ["id", "claim_count", "amount", "paid", "outstanding"]
  expect scenes.rows(coordinator().get("/submissions"), "items", fields)
    == model.submissions.map(sent => {
      own = sent.claims_at.map(at => copy model.claims[at])
      amount = own.sum(each => each.hours) * 10
      paid = own.filter(each => each.status == "paid").sum(each => each.hours) * 10
      owed = own.filter(each => each.status == "unpaid").sum(each => each.hours) * 10
      "{sent.id} {own.size} {amount}.00 {paid}.00 {owed}.00"
    })

  for host in Where.all {
    (awaited, due) = (model.hours_at(host, "unpaid") * 10, model.hours_at(host, "paid") * 9)
    expect scenes.balance_of(sites[Int(host)], ["awaited", "due"]) == "{awaited}.00 {due}.00"
  }
}

pub fn expect_same_prospects(model: Model) {
  kinds = model.spare_kinds()
  fields = ["volunteer_name", "employer_id", "spare_minutes", "next_deadline", "claimable"]
  expect scenes.rows(coordinator().get("/prospects"), "items", fields) == kinds.map(kind => {
    spare = model.spare(kind)
    deadline = model.earliest_deadline(spare)
    claimable = model.claimable(kind).size * 10
    "{kind.who.name} {kind.employer_id} {spare.size * 60} {deadline} {claimable}.00"
  })

  short = coordinator().get("/prospects/just-short?within_minutes=360")
  expect scenes.rows(short, "items", [
    "volunteer_name", "next_grant.minutes_short", "next_grant.by",
  ]) == kinds.filter_map(kind => model.next_grant(kind).map(next => "{kind.who.name} {next}"))
}

pub fn expect_same_stages(model: Model) {
  expect scenes.stages() == List.filled_by(model.claims.size, at => copy model.stage(at))
}

data SheetRow { claim_id: Int, volunteer: Text, day: Date, minutes: Int, amount: Money }
SheetRow is csv.Csv

// Each sheet adds up, and leaving out what was refused, employers have no more of anyone's day than
// they worked.
pub fn expect_sound_sheets(model: Model) {
  var with_employers = Map<(Text, Date), Int>()
  for sent in model.submissions {
    rows = csv.decode<SheetRow>(coordinator().get("/submissions/{sent.id}/sheet").body, ',')
    expect "{rows.sum(row => row.amount)}"
      == coordinator().get("/submissions/{sent.id}").json_at("amount")
    for row in rows {
      if model.claims[row.claim_id - 1].status == "refused" { continue }
      with_employers.get_or_insert((row.volunteer, row.day), 0) += row.minutes
    }
  }

  for (name, day), minutes in with_employers {
    expect minutes <= 60 * model.hours.count(hour => hour.who.name == name and hour.day == day)
  }
}

// Whatever has happened since, a filing or a sheet has the days that its claims were made with.
pub fn expect_days_as_filed(model: Model) {
  for at, made in model.claims {
    var minutes = Map<Text, Int>()
    filing = json.parse(coordinator().get("/claims/{at + 1}").body)
    for shift in filing.at("shifts").items() {
      minutes.get_or_insert(shift.at("day").text(), 0) += shift.at("minutes").int()
    }

    expect minutes == made.days()
  }

  for sent in model.submissions {
    rows = csv.decode<SheetRow>(coordinator().get("/submissions/{sent.id}/sheet").body, ',')
    for at in sent.claims_at {
      var minutes = Map<Text, Int>()
      for row in rows {
        if row.claim_id == at + 1 { minutes.get_or_insert("{row.day}", 0) += row.minutes }
      }

      expect minutes == model.claims[at].days()
    }
  }
}

// A volunteer sees all that the coordinator does of their own records, and nothing else.
pub fn expect_own_views(people: [Person]) {
  for path in ["/claims", "/prospects", "/shifts"] {
    for person in people {
      expect person.client.get(path).json_at("items")
        == coordinator().get("{path}?volunteer_id={person.id}").json_at("items")
    }
  }
}

// Whatever was done, an employer is never about to be asked for more than its cap, and no claim
// comes to life over one.
pub fn expect_no_new_excess(before: Model, after: Model) {
  for at in 0..after.claims.size {
    was_live = before.claims.get(at) is some(was) and was.status is "unpaid" | "paid"
    if not was_live or after.stage(at) is "to_send" | "missed" {
      expect not after.is_over_a_cap(at)
    }
  }
}
