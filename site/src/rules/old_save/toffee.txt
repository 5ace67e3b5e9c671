    food    body    bone   waste  wanted weakest pressed comfort  energy | times played  | novelty
   42856    1412   27563     169    4335     415  255317    1559      68 | 3 4 0 0 0 0 3 |  64  50 100 100 100 100  66
   41162    1708   28650     480    1342     468  138097    1426      20 | 0 0 4 3 0 3 0 | 100  99  50  64 100  66 100
   35870    3000   28729    4401    1084     471   83148     519      67 | 0 0 0 0 5 0 0 | 100 100  99 100  32 100 100
   35021    3000   27541    6438     277     436       0       0     100 | 0 0 0 0 0 0 0 | 100 100 100 100  81 100 100
   34567    3000   25861    8572       0     401       0       0     100 | 0 0 0 0 0 0 0 | 100 100 100 100 100 100 100
   34460    3000   24181   10359       0     366       0       0     100 | 0 0 0 0 0 0 0 | 100 100 100 100 100 100 100
   34642    3000   22501   11857       0     331       0       0     100 | 0 0 0 0 0 0 0 | 100 100 100 100 100 100 100
   35068    3000   20821   13111       0     296       0       0     100 | 0 0 0 0 0 0 0 | 100 100 100 100 100 100 100
   35697    3000   19141   14162       0     261       0       0     100 | 0 0 0 0 0 0 0 | 100 100 100 100 100 100 100
   36498    3000   17461   15041       0     226       0       0     100 | 0 0 0 0 0 0 0 | 100 100 100 100 100 100 100
   37441    3000   15781   15778       0     191       0       0     100 | 0 0 0 0 0 0 0 | 100 100 100 100 100 100 100
   38503    3000   14101   16396       0     156       0       0     100 | 0 0 0 0 0 0 0 | 100 100 100 100 100 100 100
   36088    3000   12478   20434       0     150       0       0     100 | 0 0 0 0 0 0 0 | 100 100 100 100 100 100 100
   37684    1012   16033   17271    5750     163  117363    1300      74 | 4 0 0 0 4 0 0 |  50 100 100 100  50 100 100
   38748    1754   16851   14647    2325     155   70286     651     100 | 0 0 0 5 0 0 0 |  99 100 100  34  99 100 100
   39387    1019   19284   12310    3711     216  138803     829     100 | 0 0 0 0 0 6 0 | 100 100 100  83 100  18 100
   39674    2218   19151   10957    2027     259   72102     930      66 | 0 0 5 0 0 0 0 | 100 100  26 100 100  67 100
   38028    3000   20645   10327    1494     260  100644    1178      60 | 4 0 0 0 0 3 0 |  50 100  75 100 100  33 100
   36295    2652   23315    9738    2890     322  107181     880      14 | 0 0 2 3 3 0 0 |  99 100  57  66  66  82 100
   34473    2183   26082    9262    2767     340  127396     818      50 | 3 0 0 0 2 3 0 |  65 100 100 100  48  48 100
   34240    1031   28911    7818    8822     413  251685     894      95 | 0 7 0 0 0 0 0 | 100   2 100 100  97  97 100
   33786    2823   28211    7180    2574     402       0    1061     100 | 0 0 0 0 0 0 0 | 100  16 100 100 100 100 100
   33246    1047   31399    6308    7731     466  267596    1524      50 | 4 0 0 3 0 0 3 |  50  30 100  66 100 100  64
   30790    2786   32595    5829    2009     490  147956    1237      10 | 0 0 4 0 3 4 0 |  99  79  50 100  64  50 100
   28409    1773   35423    6395    3288     556  178407     654      77 | 0 3 0 0 2 0 0 | 100  45  99 100  46  99 100
   23873    1027   41550    5550    7605     562  256317    1444      97 | 2 0 3 0 0 0 3 |  80  59  65 100  95 100  66
   19264    3000   43284    6452    1734     688  248048    1620      58 | 0 0 0 3 3 4 0 | 100 100 100  62  61  50 100
   14795    1159   49982    6064    7344     760  274271    1932      79 | 2 2 3 0 0 0 1 |  78  80  64 100 100  99  90
   10266    3000   51615    7119    2043     869  158576    1246     100 | 0 0 1 4 3 0 0 | 100 100  62  50  66 100 100
    5906    2190   57039    6865    5434     953  338877    1384      67 | 3 4 0 0 2 0 0 |  66  50 100  99  48 100 100
    1530    3000   59012    8458    2553    1098  181916    1513      76 | 0 0 5 3 0 0 0 |  80  99  32  62  97 100 100
     208    2179   61375    8238    2503    1126  369124    1193      79 | 1 4 0 0 0 0 3 |  78  49  46 100 100 100  66
left_fore  1256 1300 1126 1300 1270 1257 1300 1295 1293 1286 1295 1295
right_fore 1300 1300 1254 1300 1300 1300 1300 1295 1300 1300 1300 1300
left_hind  1272 1197 1300 1235 1218 1261 1214 1300 1246 1256 1300 1275
right_hind 1300 1300 1300 1235 1300 1300 1269 1300 1300 1300 1300 1275
