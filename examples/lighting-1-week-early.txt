             Mar 2027       Apr         May            Jun         Jul
Week of      1  8  15 22 29 5  12 19 26 3  10 17 24 31 7  14 21 28 5  12 19 26
Survey       #####+                           ::::::::::::
Permits           +>#######+                  ::::::::::::
Order piles       +>####---|-------+          ::::::::::::
Dredge                     +>~~~~~~+          ::::::::::::
Drive piles                        +>~~~~~~~~+::::::::::::
Deck                                         +>#############+
Lighting                                     +-->######-----+
Handover                                      ::::::::::::  +>*+
Opening                                       ::::::::::::     +------>@

Moved     Was                       Now
Lighting  2027-05-31 to 2027-06-13  2027-05-24 to 2027-06-06

The finish stays on 2027-06-21.
Opening, pinned to 2027-07-12, is met with 3 weeks to spare.
