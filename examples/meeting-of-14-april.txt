             Mar 2027       Apr         May            Jun         Jul         Aug
Week of      1  8  15 22 29 5  12 19 26 3  10 17 24 31 7  14 21 28 5  12 19 26 2
Survey       #####+                           ::::::::::::
Permits           +>#######+                  ::::::::::::
Order piles       +>####---|-------------+    ::::::::::::
Dredge                     +>~~......~~~~+    ::::::::::::
Drive piles                              +>~~~::::::::::::~~~~~+
Deck                                          ::::::::::::     +>#############+
Lighting                                      ::::::::::::     +>#####--------+
Handover                                      ::::::::::::                    +>*+
Opening                                       ::::::::::::             @---------<

Moved        Was                       Now
Dredge       2027-04-05 to 2027-04-25  2027-04-05 to 2027-05-09
Drive piles  2027-04-26 to 2027-05-16  2027-05-10 to 2027-06-27
Deck         2027-05-17 to 2027-06-20  2027-06-28 to 2027-08-01
Lighting     2027-05-31 to 2027-06-13  2027-06-28 to 2027-07-11
Handover     2027-06-21                2027-08-02

The finish moves from 2027-06-21 to 2027-08-02, 6 weeks later:
  - Dredge is stopped for 2 weeks from 2027-04-12. It ends on 2027-05-09, 2 weeks later.
  - Drive piles waits for Dredge, and pauses for the closed season of 2027-05-17 to 2027-06-13. It ends on 2027-06-27, 6 weeks later.
  - Deck waits for Drive piles. It ends on 2027-08-01, 6 weeks later.
  - Handover waits for Deck. It falls on 2027-08-02, 6 weeks later.
MISSED: Opening, pinned to 2027-07-12, is missed by 3 weeks:
  - Opening waits for Handover. It stays put, but can't be met before 2027-08-02.
Alone, Dredge would move the finish to 2027-08-02.
Alone, Lighting wouldn't move the finish.
