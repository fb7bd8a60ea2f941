// Prepares a receipt for the search for copies: what it's compared by, and how it ranks.

must only panic explicitly

part proofs/copy_entries

import ./itinerary { TravelDay, covers_business_night, day_on, ends_at_home, has_business_night }
import ./names { plain_spelling }
import ./receipts { Expense, Receipt }
import ./terms { Filing, spelling }
import ./verdict { Amount }

// A receipt, with its merchant and number spelled plainly. That's slow, so it's done just once.
pub type Entry {
  pub readonly receipt: read Receipt,
  merchant: Text,
  pub readonly number: Text,
  pub readonly rank: Rank,
}
  claim @merchant == spelling(@receipt.merchant) and @number == spelling(@receipt.number)
  claim @rank.detail == detail(@receipt.expense) and @rank.has_number == (@number != "")
  claim @rank.earliness == -@receipt.date.day_number()

// What two copies always have in common. The kind of expense is left out, so that one bill can't be
// paid as both a lunch and a dinner. The amount comes first, since it's the quickest to compare.
pub data Payment { amount: Amount, currency: Str, merchant: Str }
pub Payment is Ordered

// The copy with the highest rank is assessed. Detail comes first, since a vaguer copy would get
// past the rules on meals and hotels.
pub data Rank { detail: Int, is_for_business: Bool, earliness: Int, has_number: Bool }
pub Rank is Ordered

pub fn Entry.new(receipt: Receipt, days: [TravelDay]) -> Entry {
  from receipt
  proved require ends_at_home(days)
  claim result.filing() == filing_of(receipt, days)

  number = plain_spelling(receipt.number)
  rank = Rank {
    detail: detail(receipt.expense),
    is_for_business: is_for_business(receipt, days),
    earliness: -receipt.date.day_number(),
    has_number: number != "",
  }

  Entry { receipt, merchant: plain_spelling(receipt.merchant), number, rank }
}

pub fn Entry.payment(self) -> Payment {
  Payment { amount: @receipt.amount, currency: @receipt.currency, merchant: @merchant }
}

pub fn Entry.has_number(self) -> Bool { @rank.has_number }

// How much a receipt says about what it's for.
table detail(expense: Expense) -> Int {
  :hotel(_, true)              => 3
  :hotel(_, false) or :meal(_) => 2
  :ticket(_)                   => 1
  :other                       => 0
}

// Says that a receipt is from a business day, or is a hotel bill that covers a business night.
// The day on which a ticket was bought says nothing of what it's for.
fn is_for_business(receipt: Receipt, days: [TravelDay]) -> Bool {
  proved require ends_at_home(days)
  claim result == filing_of(receipt, days).is_for_business

  match receipt.expense {
    :hotel(nights, _) => has_business_night(days, receipt.date, nights)
    :ticket(_) => false
    :meal(_) | :other => day_on(days, receipt.date)?.purpose == :business
  }
}

pub spec fn filing_of(receipt: Receipt, days: [TravelDay]) -> Filing {
  Filing {
    receipt,
    is_for_business: match receipt.expense {
      :hotel(nights, _) => covers_business_night(days, receipt.date, nights)
      :ticket(_) => false
      :meal(_) | :other => day_on(days, receipt.date)?.purpose == :business
    },
  }
}

pub spec fn Entry.filing(self) -> Filing {
  Filing { receipt: @receipt, is_for_business: @rank.is_for_business }
}

pub spec fn filings_in(entries: [Entry]) -> [Filing] { entries.map(entry => entry.filing()) }
