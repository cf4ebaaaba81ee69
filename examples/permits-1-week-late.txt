             Mar 2027       Apr         May            Jun         Jul
Week of      1  8  15 22 29 5  12 19 26 3  10 17 24 31 7  14 21 28 5  12 19 26
Survey       #####+                           ::::::::::::
Permits           +-->########+               ::::::::::::
Order piles       +>####------|-------+       ::::::::::::
Dredge                        +>~~~~~~+       ::::::::::::
Drive piles                           +>~~~~~~::::::::::::~~+
Deck                                          ::::::::::::  +>#############+
Lighting                                      ::::::::::::  +>#####--------+
Handover                                      ::::::::::::                 +>*+
Opening                                       ::::::::::::             @------<

Moved        Was                       Now
Permits      2027-03-15 to 2027-04-04  2027-03-22 to 2027-04-11
Dredge       2027-04-05 to 2027-04-25  2027-04-12 to 2027-05-02
Drive piles  2027-04-26 to 2027-05-16  2027-05-03 to 2027-06-20
Deck         2027-05-17 to 2027-06-20  2027-06-21 to 2027-07-25
Lighting     2027-05-31 to 2027-06-13  2027-06-21 to 2027-07-04
Handover     2027-06-21                2027-07-26

The finish moves from 2027-06-21 to 2027-07-26, 5 weeks later:
  - Permits is reported 1 week late. It ends on 2027-04-11, 1 week later.
  - Dredge waits for Permits. It ends on 2027-05-02, 1 week later.
  - Drive piles waits for Dredge, and pauses for the closed season of 2027-05-17 to 2027-06-13. It ends on 2027-06-20, 5 weeks later.
  - Deck waits for Drive piles. It ends on 2027-07-25, 5 weeks later.
  - Handover waits for Deck. It falls on 2027-07-26, 5 weeks later.
MISSED: Opening, pinned to 2027-07-12, is missed by 2 weeks:
  - Opening waits for Handover. It stays put, but can't be met before 2027-07-26.
