                                                                           claimed  approved
2027-03-04 Paris                                                             80.00     60.00
  less   3.00: the first and last business days are partial days (breakfast)
  less   6.00: the first and last business days are partial days (lunch)
  less   9.00: the first and last business days are partial days (dinner)
  less   2.00: the first and last business days are partial days (incidentals)
2027-03-05 Paris                                                             80.00      8.00
  less  12.00: the hotel bill includes this breakfast (breakfast)
  less  24.00: the host paid for this meal (lunch)
  less  36.00: this meal is paid by its receipt (dinner)
2027-03-06 Nice                                                              60.00     50.00
  less  10.00: the hotel bill includes this breakfast (breakfast)
2027-03-07 Nice                                                              60.00      0.00
  less  10.00: part of a personal side trip (breakfast)
  less  18.00: part of a personal side trip (lunch)
  less  28.00: part of a personal side trip (dinner)
  less   4.00: part of a personal side trip (incidentals)
2027-03-08 London                                                           100.00    100.00
2027-03-09 London                                                           100.00    100.00
2027-03-10 London                                                           100.00     75.00
  less   4.00: the first and last business days are partial days (breakfast)
  less   7.00: the first and last business days are partial days (lunch)
  less  11.00: the first and last business days are partial days (dinner)
  less   3.00: the first and last business days are partial days (incidentals)
2027-03-07 Receipt 1, Taxi Riviera                                           32.00      0.00
  less  32.00: part of a personal side trip
2027-03-08 Receipt 2, Heathrow Express                                       29.60     29.60
2027-03-08 Receipt 3, HEATHROW EXPRESS                                       29.60      0.00
  less  29.60: a duplicate of receipt 2
2027-03-04 Receipt 4, Hotel du Nord                                         390.00    360.00
  less  30.00: over the nightly hotel cap
2027-03-05 Receipt 5, Chez Paul, with a tip of 6.00 EUR                      58.00     56.00
  less   2.00: over the cap for one meal
2027-03-09 Receipt 6, Corner Cafe                                             7.70      0.00
  less   7.70: the daily allowance covers this meal
2027-02-08 Receipt 7, Air Azur                                              520.00    430.00
  less  90.00: over the direct fare
Total                                                                      1646.90   1268.60
