// The terms that rules.stet, due.stet and valid.stet share, with a part for each subject. Nothing
// here runs.

part terms/days, terms/places, terms/currencies, terms/meals, terms/journeys, terms/copies

import text_search
import time { Date }
import unicode
import ./exchange { ExchangeRate }
import ./itinerary { Purpose, Stop }
import ./meals { DatedMeal }
import ./policy { Policy, Rates }
import ./receipts { AssessedReceipt, Expense, Receipt }

// A name or a number, without its invisible characters, case, accents or spaces at either end.
// The Armenian "և" is written one way.
pub spec fn spelling(name: Str) -> Text {
  opaque
  visible = Text.from_chars(name.char_list().filter(c => not unicode.is_default_ignorable(c)))
  text_search.fold(unicode.name_key(visible)).replace("եւ", "եվ")
}
