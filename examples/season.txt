Moves, with the kg of forage in the paddock before and after each stay:

From        To          Days  Herd  Head  Move            Before   After
2027-04-01  2027-04-11    11  Cows    60  stays in Creek  10,800   6,972
2027-04-12  2027-04-23    12  Cows    60  to Pivot         7,580     380
2027-04-24  2027-05-14    21  Cows    60  to Ridge        18,360   8,700
2027-05-15  2027-06-04    21  Cows    60  to Windmill     20,000  11,300
2027-06-05  2027-06-25    21  Cows    60  to Creek        22,500  14,760
2027-06-26  2027-07-09    14  Cows    60  to Pivot        10,000   1,420
2027-07-10  2027-07-30    21  Cows    60  to Windmill     20,000   5,060
2027-07-31  2027-08-20    21  Cows    60  to Ridge        20,000   4,820
2027-08-21  2027-09-03    14  Cows    60  to Pivot         8,980     580
2027-09-04  2027-09-24    21  Cows    60  to Creek        22,500   9,900
2027-09-25  2027-09-25     1  Cows    60  to the yard
2027-09-26  2027-10-13    18  Cows    60  to Windmill     11,564     548
2027-10-14  2027-10-25    12  Cows    60  to Pivot         7,780     580
2027-10-26  2027-10-31     6  Cows    60  to Ridge        13,180   9,340

Shortfalls, in kg:

Date        Herd  Needs  Short by
2027-09-25  Cows    780       780

The herds are 780 kg short in all.
