import ./lines { parse_lines }
import ./periods { Periods }

test "a tenant's own price overrides the general one, wherever that's given" {
  workload = parse_lines("tenant a\ntenant b\nprice 0 per 3 for b\nprice 1 per 2\ntenant c")
  expect terms_in(workload).map(terms => Int(terms.price.per)) == [2, 3, 2]
}

test "a tenant's own minimum overrides the general one, even if it's lower" {
  own = "price 1 per 1\ntenant a\ntenant b\ntenant c\nminimum 0 for b\nminimum 30 for c"
  expect terms_in(parse_lines(own)).map(terms => Int(terms.minimum)) == [0, 0, 30]
  expect terms_in(parse_lines("{own}\nminimum 20\ntenant d")).map(terms => Int(terms.minimum))
    == [20, 0, 30, 20]
}

test "the first tenant with no price is named" {
  expect terms_in(parse_lines("tenant a\ntenant b\ntenant c\nprice 1 per 2 for a")) fails NoPrice {
    tenant: "b",
  }
}

// The amounts, as they're printed, of a tenant that works through periods of the same length.
fn amounts_for(cycles: Cycles, length: Count, price: Price, minimum: Cents = 0) -> List<Text> {
  var books = Ledger.new(Periods.new(length, max_rows: 99)), printed = List<u8>()
  ann = books.add_account("ann", :tenant)
  books.set_process(books.add_process("job", ann))
  books.set_tag(:charge(books.add_container(ann), :own))
  books.spend(cycles)
  Invoices.of(books, [Terms { price, minimum }]).write(row => printed.extend(row))
  printed.utf8_lossy()
    .lines()
    .filter(row => row.contains(",ann,"))
    .map(row => { "{row.cut_last(',').1 else ""}" })
}

test "an amount has two decimals" {
  (cents, text) = each((0, "0.00"), (7, "0.07"), (100, "1.00"), (123_450, "1234.50"))
  expect amounts_for(1, 1, Price { cents, per: 1 }) == [text]
}

test "fractions of a cent carry forward, and the last one is dropped" {
  expect amounts_for(7, 1, Price { cents: 2, per: 5 })
    == ["0.00", "0.00", "0.01", "0.00", "0.01", "0.00", "0.00"]
}

test "amounts are exact up to the largest number of cents, and refused past it" {
  most = Int.max_value()
  expect amounts_for(most, most, Price { cents: most, per: most }) == ["92233720368547758.07"]
  expect amounts_for(most, most, Price { cents: most, per: most - 1 }) fails AmountTooLarge { .. }

  // The limit is on their sum, after rounding. Here that's half a cent over, and then a cent.
  third = Int((i128(most) * 2 + 1) / 3)
  expect amounts_for(3, 2, Price { cents: third, per: 2 })
    == ["61489146912365172.05", "30744573456182586.02"]
  expect amounts_for(2, 1, Price { cents: most / 2 + 1, per: 1 }) fails AmountTooLarge {
    tenant: "ann",
  }
}

test "an amount is put off just while it's less than the minimum" {
  price = Price { cents: 20, per: 1 }
  expect amounts_for(4, 1, price, minimum: 20) == ["0.20", "0.20", "0.20", "0.20"]
  expect amounts_for(4, 1, price, minimum: each(21, 40)) == ["0.00", "0.40", "0.00", "0.40"]
  expect amounts_for(4, 1, price, minimum: 41) == ["0.00", "0.00", "0.60", "0.20"]
}

test "a tenant's last row has all that it owes, however little that is" {
  price = Price { cents: 20, per: 1 }
  expect amounts_for(1, 1, price, minimum: 50) == ["0.20"]
  expect amounts_for(3, 1, price, minimum: Int.max_value()) == ["0.00", "0.00", "0.60"]
}

test "what's put off still counts toward the largest number of cents" {
  most = Int.max_value()
  expect amounts_for(
    2,
    1,
    Price { cents: most / 2 + 1, per: 1 },
    minimum: most,
  ) fails AmountTooLarge { tenant: "ann" }
}
