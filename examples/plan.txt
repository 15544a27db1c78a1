Moves, with the kg of forage in the paddock before and after each stay:

From        To          Days  Herd      Head  Move            Before  After
2027-05-01  2027-05-07     7  Cows        60  stays in Creek   5,400  1,410
2027-05-01  2027-05-07     7  Heifers     25  to Orchard       2,800  1,872
2027-05-08  2027-05-19    12  Mob         85  to Ridge        10,540    670
2027-05-20  2027-05-21     2  Mob         85  to Bottom        2,032    182
2027-05-22  2027-05-29     8  Mob         85  to Windmill      6,650      0
2027-05-30  2027-05-30     1  Mob         85  to the yard
2027-05-31  2027-06-03     4  Mob         85  to Orchard       3,712     62
2027-06-04  2027-06-06     3  Breeders    65  to Creek         7,080  5,242
2027-06-04  2027-06-06     3  Sale        20  to the yard

Shortfalls, in kg:

Date        Herd  Needs  Short by
2027-05-29  Mob     993        90
2027-05-30  Mob     993       993
2027-06-04  Sale    170       170
2027-06-05  Sale    170       170
2027-06-06  Sale    170       170

The herds are 1,593 kg short in all.
