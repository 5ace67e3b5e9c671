    food    body    bone   waste  wanted weakest pressed comfort  energy | times played  | novelty
   43083    1028   27749     140    4809     465  278268    1842      70 | 3 5 0 0 0 0 3 |  64  34 100 100 100 100  64
   41367    1478   28876     279    1307     471  154321    1301      12 | 0 0 4 3 0 4 0 | 100  83  50  64 100  50 100
   36007    3000   29074    3919    1078     446   65339     367      76 | 0 0 0 0 4 0 0 | 100 100  99 100  48  99 100
   35111    3000   27627    6262     133     411       0       0     100 | 0 0 0 0 0 0 0 | 100 100 100 100  97 100 100
   34627    3000   25947    8426       0     376       0       0     100 | 0 0 0 0 0 0 0 | 100 100 100 100 100 100 100
   34495    3000   24267   10238       0     341       0       0     100 | 0 0 0 0 0 0 0 | 100 100 100 100 100 100 100
   34657    3000   22587   11756       0     306       0       0     100 | 0 0 0 0 0 0 0 | 100 100 100 100 100 100 100
   35066    3000   20907   13027       0     271       0       0     100 | 0 0 0 0 0 0 0 | 100 100 100 100 100 100 100
   35681    3000   19227   14092       0     236       0       0     100 | 0 0 0 0 0 0 0 | 100 100 100 100 100 100 100
   36470    3000   17547   14983       0     201       0       0     100 | 0 0 0 0 0 0 0 | 100 100 100 100 100 100 100
   37403    3000   15867   15730       0     166       0       0     100 | 0 0 0 0 0 0 0 | 100 100 100 100 100 100 100
   38457    3000   14206   16337       0     150       0       0     100 | 0 0 0 0 0 0 0 | 100 100 100 100 100 100 100
   36035    3000   12561   20404       0     150       0       0     100 | 0 0 0 0 0 0 0 | 100 100 100 100 100 100 100
   37629    1010   16109   17252    5568     185  131444    1290      59 | 5 0 0 0 4 0 0 |  34 100 100 100  50 100 100
   38691    1752   16926   14631    2483     165   66580     603     100 | 0 0 0 5 0 0 0 |  83 100 100  34  99 100 100
   39327    1017   19358   12298    3664     230  138612     829     100 | 0 0 0 0 0 6 0 | 100 100 100  83 100  18 100
   39612    2233   19204   10951    2004     275   58330     795      80 | 0 0 4 0 0 0 0 | 100 100  42 100 100  67 100
   37970    2989   20740   10301    1536     279  118306    1392      59 | 5 0 0 0 0 3 0 |  34 100  91 100 100  33 100
   36246    2884   23022    9848    2617     340   94979     618      29 | 0 0 2 3 2 0 0 |  83 100  73  66  80  82 100
   34478    2605   24951    9966    1929     340  137775     945      47 | 3 0 0 0 2 3 0 |  49 100 100 100  62  48 100
   34365    1031   28160    8444    9089     420  248452    1022      95 | 0 7 0 0 0 0 0 |  98   2 100 100 100  97 100
   33991    1089   29779    7141    6380     468   75684    1185      95 | 0 2 0 0 0 0 0 | 100   2 100 100 100 100 100
   33405    1011   31583    6001    6909     507  267315    1768      41 | 4 0 0 3 0 0 3 |  50  16 100  66 100 100  64
   30903    2843   32645    5609    1905     507  124076     912      22 | 0 0 3 0 2 4 0 |  99  65  64 100  78  50 100
   28378    1740   36534    5348    4149     548  163238     715      77 | 0 3 0 0 2 0 0 | 100  31 100 100  60  99 100
   23673    1041   42591    4695    7468     548  249561    1496      96 | 3 0 2 0 0 0 3 |  66  45  80 100 100 100  66
   18937    3000   44238    5825    1672     674  257450    1492      64 | 0 0 0 3 2 5 0 | 100  94 100  62  76  34 100
   14366    1182   50915    5537    7186     746  273963    2080      79 | 3 2 2 0 0 0 1 |  64  76  78 100 100  83  90
    9746    3000   52773    6481    2273     941  160312     990     100 | 0 0 2 4 2 0 0 | 100 100  60  50  80 100 100
    5282    1922   58559    6237    5796     939  341555    1524      67 | 3 4 0 0 2 0 0 |  66  50 100  99  62 100 100
     811    3000   60242    7947    2198    1050  182525    1504      76 | 1 0 4 3 0 0 0 |  64  99  48  64 100 100 100
     200    2510   61352    7938    1265    1061  357993    1400      95 | 0 4 0 0 0 0 3 |  78  49  62 100 100 100  64
left_fore  1277 1300 1061 1300 1300 1298 1295 1300 1300 1300 1256 1300
right_fore 1300 1300 1129 1300 1300 1300 1300 1300 1300 1300 1295 1300
left_hind  1300 1257 1300 1099 1263 1300 1250 1300 1300 1300 1300 1248
right_hind 1300 1300 1300 1159 1300 1300 1295 1300 1300 1300 1300 1270
