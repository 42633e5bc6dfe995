import keys { KeyChecks }
import server/scenarios
import ./match_bodies { BodyLine, match_body, pays }
import ./scenes { Site, balance_of, coordinator, match_new, receive, standing }

with scenarios
with Keys, KeyChecks = scenes.test_keys()

// Starts a scene in which Ann has one claim, with these minutes at each of hosts 1, 2 and 3.
fn with_claim(minutes: [Int], scene: fn([Site])) {
  scenes.with_cast(cast => {
    sites = [cast.food_bank, cast.shelter, scenes.add_site("Garden")]
    for at, length in minutes {
      if length > 0 {
        _ = scenes.work(cast.ann, sites[at], "2027-02-0{at + 1}", length)
      }
    }

    expect scenes.gather().int_at("items.size") == 1
    scene(sites)
  })
}

fn balances(sites: [Site], fields: [Str]) -> List<Text> {
  sites.map(site => balance_of(site, fields))
}

test "a host that a line refuses gets none of its money, and bears none of its fee" {
  with_claim([600, 600], sites => {
    advice =
      `{"fee":10,"lines":[{"employee_number":"E9","paid":250,"refusal":"No","refused_hosts":[2]}]}`
    expect match_new("A", 240, advice).status() == 200
    expect standing(1) == "short_paid 250.00"
    shown = coordinator().get("/payments/1/match")
    expect shown.json_at("lines.0.refused_hosts") == "[2]"
    expect shown.json_at("hosts") == `[{"host_id":1,"gross":250.00,"fee":10.00}]`
    expect balances(sites[..2], ["awaited", "granted", "fees", "due"])
      == ["0.00 250.00 10.00 240.00", "0.00 0.00 0.00 0.00"]

    expect coordinator().delete("/payments/1/match").status() == 204
    expect balances(sites[..2], ["awaited", "due"]) == ["250.00 0.00", "250.00 0.00"]

    no_hosts = each("", `,"refused_hosts":[]`, `,"refused_hosts":null`)
    _ = coordinator().post("/payments/1/match", advice.replace(`,"refused_hosts":[2]`, no_hosts))
    expect balances(sites[..2], ["due"]) == ["120.00", "120.00"]
    expect coordinator().get("/payments/1/match").json_at("lines")
      == `[{"claim_id":1,"paid":250.00,"refusal":"No"}]`
  })
}

test "a refused host keeps what earlier lines brought it, and the others can't be overpaid" {
  with_claim([300, 600, 300], sites => {
    _ = match_new("A", 100, `{"lines":[{"employee_number":"E9","paid":100}]}`)
    expect balances(sites, ["granted"]) == ["25.00", "50.00", "25.00"]

    advice = `{"lines":[{"employee_number":"E9","paid":150,"refusal":"No","refused_hosts":[2]}]}`
    expect match_new("B", 200.01, advice.replace("150", "200.01")).text_at("code") == "overpaid"
    expect match_new("C", 400, advice.replace("150", "400")).text_at("code") == "overpaid"
    expect match_new("D", 150, advice).status() == 200
    expect standing(1) == "short_paid 250.00"
    expect balances(sites, ["granted"]) == ["100.00", "50.00", "100.00"]
  })
}

test "only a refusal can name hosts, and only those that have hours in its claim" {
  with_claim([600, 600], _ => {
    path = "/payments/{receive(1, "A", 250).int_at("id")}/match"
    for (status, advice) in [
      (400, `{"lines":[{"employee_number":"E9","paid":250,"refused_hosts":[2]}]}`),
      (409, `{"lines":[{"employee_number":"E9","paid":250,"refusal":"No","refused_hosts":[3]}]}`),
      (409, `{"lines":[{"claim_id":1,"paid":250,"refusal":"No","refused_hosts":[2,99]}]}`),
      (409, `{"unrelated":250,"lines":[{"claim_id":1,"refusal":"No","refused_hosts":[3]}]}`),
    ] {
      expect coordinator().post(path, advice).status() == status
      expect coordinator().get(path).status() == 404
    }

    both = `{"lines":[{"claim_id":1,"refusal":"No","refused_hosts":[2,1,2]}]}`
    expect match_new("B", 0, both).status() == 200
    expect coordinator().get("/payments/2/match").json_at("lines.0.refused_hosts") == "[2,1]"
    expect standing(1) == "refused 0.00"
    expect match_new("C", 0, both).text_at("code") == "closed"
  })
}

// A host's minutes in the claim, and whether the last line refuses it.
type Part = (PartMinutes, Bool)
type PartMinutes = Int where 0 <= it <= 800

// What the last line pays, as against what the hosts that it doesn't refuse are still owed.
type Offer = percent(Percent) | all | a_cent_more
type Percent = Int where 0 <= it <= 99

fn cents(sites: [Site], field: Str) -> List<Int> {
  balances(sites, [field]).map(shown => shown.replace(".", "").to_int() else panic("it's money"))
}

test "a line's money all goes to the hosts that it doesn't refuse, by what each is owed" (
  parts: [Part; 3],
  earlier: Percent,
  offer: Offer,
  fee_percent: Percent,
) {
  set_time_limit(5m)
  worked = parts.sum(part => part.0)
  minutes = [parts[0].0 + 600 - worked % 600, parts[1].0, parts[2].0]
  with_claim(minutes, sites => {
    first = cents(sites, "awaited").sum() * earlier / 100
    if first > 0 {
      advice = match_body([pays(1, Money.units(first))])
      expect match_new("A", Money.units(first), advice).status() == 200
    }

    (owed, had) = (cents(sites, "awaited"), cents(sites, "due"))
    refused = [0, 1, 2].filter(at => parts[at].1)
    payable = owed.sum() - refused.sum(at => owed[at])
    paid = match offer {
      :percent(percent) => payable * percent / 100
      :all => payable
      :a_cent_more => payable + 1
    }

    fee = paid * fee_percent / 100
    refused_hosts = refused.map(at => sites[at].id)
    line = BodyLine { ..pays(1, Money.units(paid)), refusal: "No", refused_hosts }
    reply = match_new("B", Money.units(paid - fee), match_body([line], fee: Money.units(fee)))

    objection: Str? = if refused.any(at => minutes[at] == 0) {
      "host_not_in_claim"
    } else if paid > payable {
      "overpaid"
    } else if paid == owed.sum() {
      "nothing_to_refuse"
    } else {
      none
    }

    (granted, due) = (cents(sites, "granted"), cents(sites, "due"))
    if objection is some(code) {
      expect reply.status() == 409 and reply.text_at("code") == code
      expect due == had
      return
    }

    expect reply.status() == 200
    expect due.sum() == first + paid - fee
    for at in 0..3 {
      if refused.has(at) or paid == 0 {
        expect granted[at] == had[at] and due[at] == had[at]
      } else {
        expect ((granted[at] - had[at]) * payable - paid * owed[at]).abs() < payable
      }
    }
  })
}
