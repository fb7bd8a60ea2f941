import ./itinerary { travel_days }
import ./receipts { Nights }
import ./samples { hotel, march, receipt, stop, ticket }
import ./verdict { Verdict }

// For each receipt, gives the index of the one that it's refused as a copy of. The trip has
// personal nights from 3 to 5 March, and business nights from 5 to 7.
fn originals(receipts: [Receipt]) -> List<Size?> {
  var items = receipts.map(receipt => AssessedReceipt { receipt, verdict: Verdict.in_full(900) })
  refuse_copies(edit items, travel_days([stop("Nice", 3, 5, :personal), stop("Paris", 5, 7)]))
  items.map(item => if item.verdict.cuts.first()?.reason is some(:duplicate(at)) {
    at
  } else {
    none
  })
}

fn numbered(number: Str) -> Receipt { Receipt { ..receipt(1, 900), number } }

test "every later copy points to the first" {
  fare = numbered(each("", "A7"))
  expect originals([receipt(2, 900), fare, fare, fare]) == [none, none, 1, 1]
}

test "case, and spaces at either end, don't hide a copy" {
  bill = Receipt { ..numbered("A7"), merchant: "Café Noir" }
  expect originals([bill, Receipt { ..numbered(" a7"), merchant: "CAFÉ NOIR " }]) == [none, 0]
}

test "a name's capitals don't hide a copy, whatever its language does with dots and accents" {
  (name, capitals) = each(
    ("İstanbul Taksi", "İSTANBUL TAKSİ"),
    ("Kadıköy", "KADIKÖY"),
    ("Ταξί Αθήνας", "ΤΑΞΙ ΑΘΗΝΑΣ"),
    ("Café de l'Étoile", "CAFE DE L'ETOILE"),
    ("Gasthof Weiß", "GASTHOF WEISS"),
  )
  bill = numbered("A7")
  expect originals([Receipt { ..bill, merchant: name }, Receipt { ..bill, merchant: capitals }])
    == [none, 0]
  expect originals([numbered(name), numbered(capitals)]) == [none, 0]
}

test "names in other scripts are still told apart" {
  (one, other) = each(("ガスト", "カスト"), ("東横イン", "東急イン"), ("Такси", "Метро"))
  bill = numbered("A7")
  expect originals([Receipt { ..bill, merchant: one }, Receipt { ..bill, merchant: other }])
    == [none, none]
}

test "a receipt that differs in any detail is another purchase" {
  bill = numbered("A7")
  other = each(
    Receipt { ..bill, merchant: "Chez Marie" },
    Receipt { ..bill, date: march(2), number: "" },
    Receipt { ..bill, currency: "GBP" },
    Receipt { ..bill, amount: 901 },
    Receipt { ..bill, number: "A8" },
  )
  expect originals([bill, other]) == [none, none]
}

test "a receipt without a number is a copy of a numbered bill, before or after it" {
  expect originals([numbered(""), numbered("A7"), numbered("A8"), numbered(" ")])
    == [1, none, none, 1]
}

fn dinner(number: Str) -> Receipt { Receipt { ..numbered(number), expense: :meal(:dinner) } }

test "every copy points to the one that says what it's for, with or without a number" {
  expect originals([numbered("A7"), dinner(""), numbered("A7"), numbered("")]) == [1, none, 1, 1]
}

test "an unnumbered receipt takes the place of one bill at most, and of none if a bill says as much" {
  expect originals([numbered("A7"), numbered("A8"), dinner("")]) == [2, none, none]
  expect originals([numbered("A7"), dinner("A8"), dinner("")]) == [none, none, 1]
}

fn dated(day: Int, bill: Receipt) -> Receipt { Receipt { ..bill, date: march(day) } }

fn stay(check_in: Int, nights: Nights) -> Receipt {
  Receipt { ..hotel(check_in, nights, 900), number: "A7" }
}

test "a copy on a business day is assessed, and otherwise the earliest" {
  bill = numbered("A7")
  expect originals([2, 4, 7, 6, 8].map(day => dated(day, bill))) == [3, 3, 3, none, 3]
  expect originals([8, 4, 2].map(day => dated(day, bill))) == [2, 2, none]
}

test "a hotel bill counts as business by its nights, and not by its date" {
  expect originals([stay(3, 2), stay(4, 2), stay(5, 2)]) == [1, none, 1]
  expect originals([stay(7, 1), stay(4, 1)]) == [1, none]
  expect originals([stay(5, 1), stay(1, Int.max_value())]) == [1, none]
}

test "the copy that says the most is assessed, whatever its date" {
  expect originals([dated(5, numbered("A7")), dated(9, dinner("A7"))]) == [1, none]
}

test "an unnumbered receipt goes with a bill of its own date, and so with its other copies" {
  (bill, slip) = (numbered("A7"), numbered(""))
  expect originals([dated(5, bill), dated(7, bill), dated(7, slip), dated(6, slip)])
    == [none, 0, 0, none]
  expect originals([dated(5, bill), dated(7, bill), dated(7, dinner(""))]) == [2, 2, none]
}

test "a slip doesn't join two bills that have different numbers" {
  (one, other) = (numbered("A7"), numbered("A8"))
  expect originals([dated(6, one), dated(6, other), dated(6, numbered("")), dated(5, other)])
    == [none, 3, 0, none]
}

test "a ticket says more than another expense, and less than a meal or a hotel bill" {
  bill = ticket(900, [0])
  expect originals([dated(5, Receipt { ..bill, expense: :other }), bill]) == [1, none]
  fuller = Receipt { ..bill, expense: each(:meal(:lunch), :hotel(1, false), :hotel(1, true)) }
  expect originals([bill, dated(9, fuller)]) == [1, none]
}

test "of two tickets the earlier is assessed, even if the other is from a business day" {
  bill = ticket(900, [0])
  expect originals([dated(6, bill), dated(each(1, 4), bill)]) == [1, none]
}

test "of two tickets from one day, one with a number is assessed, and otherwise the first" {
  bill = ticket(900, [1])
  expect originals([Receipt { ..bill, number: "" }, bill, ticket(900, [0])]) == [1, none, 1]
}

test "a slip from within a stay goes with the hotel bill, and not with a bill of its own date" {
  slip = dated(6, numbered(""))
  expect originals([dated(6, dinner("B1")), slip, stay(5, 2), slip]) == [none, 2, none, 2]
  expect originals([slip, stay(1, Int.max_value())]) == [1, none]
}

test "only an unnumbered other expense, with the bill's merchant and amount, goes with a stay" {
  slip = dated(6, numbered(""))
  other = each(
    Receipt { ..slip, merchant: "Chez Marie" },
    Receipt { ..slip, merchant: "Chez Yves" },
    Receipt { ..slip, currency: "GBP" },
    Receipt { ..slip, amount: 901 },
    Receipt { ..slip, expense: :meal(:dinner) },
    Receipt { ..slip, expense: :ticket([0]) },
    hotel(6, 1, 900),
    dated(4, slip),
  )
  expect originals([stay(5, 2), other, Receipt { ..slip, merchant: "CHEZ PAUL ", number: " " }])
    == [none, none, 0]
}

test "a slip points to the copy of its hotel bill that's assessed" {
  expect originals([stay(7, 2), stay(5, 2), dated(9, numbered(""))]) == [1, none, 1]
}
