Pier 4 renewal

No work in the water during the salmon run.

             Mar 2027       Apr         May            Jun         Jul
Week of      1  8  15 22 29 5  12 19 26 3  10 17 24 31 7  14 21 28 5  12 19 26
Survey       #####+                           ::::::::::::
Permits           +>#######+                  ::::::::::::
Order piles       +>####---|-------+          ::::::::::::
Dredge                     +>~~~~~~+          ::::::::::::
Drive piles                        +>~~~~~~~~+::::::::::::
Deck                                         +>#############+
Lighting                                     +----->#####---+
Handover                                      ::::::::::::  +>*+
Opening                                       ::::::::::::     +------>@

Questions go to the site office.
