Moves, with the kg of forage in the paddock before and after each stay:

From        To          Days  Herd  Head  Move            Before  After
2027-05-01  2027-05-02     2  Cows    10  stays in Creek   5,000  4,800
2027-05-03  2027-05-04     2  Cows    10  to Pen             250     50
2027-05-05  2027-05-06     2  Cows    10  to Ridge         3,000  2,800

No herd runs short.
