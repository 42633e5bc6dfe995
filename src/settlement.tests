const fresh = Standing { status: :unpaid, paid: 0 }
const part_paid = Standing { status: :unpaid, paid: 100 }

expect settle(250, fresh, 250, false).status == :paid
expect settle(250, fresh, 100, false) == part_paid
expect settle(250, fresh, 0, true).status == :refused
expect settle(250, fresh, 100, true).status == :short_paid
expect settle(250, part_paid, 150, false).status == :paid
expect settle(250, part_paid, 0, true).status == :short_paid
expect settle(250, part_paid, 150.01, false) fails Objection.overpaid
expect settle(250, part_paid, 150, true) fails Objection.nothing_to_refuse
expect settle(250, Standing { status: :withdrawn, paid: 0 }, 250, false) fails Objection.closed
expect settle(250, part_paid, 100, true, withheld: 50).status == :short_paid
expect settle(250, part_paid, 100.01, true, withheld: 50) fails Objection.overpaid
expect settle(250, part_paid, 150, true, withheld: 50) fails Objection.overpaid
