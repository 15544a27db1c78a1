Moves, with the kg of forage in the paddock before and after each stay:

From        To          Days  Herd      Head  Move              Before  After
2027-05-01  2027-05-07     7  Cows        60  stays in Creek     5,400  1,410
2027-05-01  2027-05-07     7  Heifers     25  to Orchard         2,800  1,872
2027-05-08  2027-05-09     2  Mob         85  stays in Orchard   1,872     47
2027-05-10  2027-05-22    13  Mob         85  to Ridge          10,880    187
2027-05-23  2027-05-24     2  Mob         85  to Bottom          2,235    385
2027-05-25  2027-06-01     8  Mob         85  to Windmill        7,100    360
2027-06-02  2027-06-03     2  Mob         85  to Creek           6,660  5,095
2027-06-04  2027-06-12     9  Breeders    65  stays in Creek     5,095      0
2027-06-04  2027-06-14    11  Sale        20  to Orchard         2,047  1,057
2027-06-13  2027-06-14     2  Breeders    65  to the yard

Shortfalls, in kg:

Date        Herd      Needs  Short by
2027-06-12  Breeders    823       418
2027-06-13  Breeders    823       823
2027-06-14  Breeders    823       823

The herds are 2,063 kg short in all.
