// Builds the body of a match, for tests in which it varies. It shares no type with the server.
import json { Json }
import ./money { Money }

// A field that's none is left out.
pub data BodyLine is Json {
  claim_id: Int? = none,
  employee_number: Text? = none,
  paid: Money? = none,
  refusal: Text? = none,
  refused_hosts: List<Int>? = none,
}

data Body is Json { fee: Money?, unrelated: Money?, lines: List<BodyLine> }

pub fn match_body(lines: [BodyLine], fee: Money? = none, unrelated: Money? = none) -> Text {
  json.encode(Body { fee, unrelated, lines })
}

pub fn pays(claim_id: Int, paid: Money) -> BodyLine { BodyLine { claim_id, paid } }
pub fn refuses(claim_id: Int) -> BodyLine { BodyLine { claim_id, refusal: "No" } }

pub fn pays_employee(number: Str, paid: Money) -> BodyLine {
  BodyLine { employee_number: number, paid }
}

expect match_body([pays(1, 250), refuses(2)], fee: 5)
  == `{"fee":5.00,"lines":[{"claim_id":1,"paid":250.00},{"claim_id":2,"refusal":"No"}]}`
