    food    body    bone   waste  wanted weakest pressed comfort  energy | times played  | novelty
   43094    1275   27481     150    4465     412  252972    1550      70 | 3 4 0 0 0 0 3 |  64  50 100 100 100 100  66
   41387    1539   28720     354    1444     412  155033    1429      12 | 0 0 4 3 0 4 0 | 100  99  50  64 100  50 100
   36050    3000   28602    4348     877     475   62706     486      76 | 0 0 0 0 4 0 0 | 100 100  99 100  48  99 100
   35256    3000   26922    6822       0     440       0       0     100 | 0 0 0 0 0 0 0 | 100 100 100 100  97 100 100
   34864    3000   25242    8894       0     405       0       0     100 | 0 0 0 0 0 0 0 | 100 100 100 100 100 100 100
   34809    3000   23562   10629       0     370       0       0     100 | 0 0 0 0 0 0 0 | 100 100 100 100 100 100 100
   35036    3000   21882   12082       0     335       0       0     100 | 0 0 0 0 0 0 0 | 100 100 100 100 100 100 100
   35499    3000   20202   13299       0     300       0       0     100 | 0 0 0 0 0 0 0 | 100 100 100 100 100 100 100
   36159    3000   18522   14319       0     265       0       0     100 | 0 0 0 0 0 0 0 | 100 100 100 100 100 100 100
   36984    3000   16842   15174       0     230       0       0     100 | 0 0 0 0 0 0 0 | 100 100 100 100 100 100 100
   37948    3000   15162   15890       0     195       0       0     100 | 0 0 0 0 0 0 0 | 100 100 100 100 100 100 100
   39029    3000   13482   16489       0     160       0       0     100 | 0 0 0 0 0 0 0 | 100 100 100 100 100 100 100
   36633    3000   11836   20531       0     150       0       0     100 | 0 0 0 0 0 0 0 | 100 100 100 100 100 100 100
   38245    1020   15388   17347    5866     179  131991    1430      59 | 5 0 0 0 4 0 0 |  34 100 100 100  50 100 100
   39320    1391   16626   14663    2747     179   81470     725      95 | 0 0 0 6 0 0 0 |  83 100 100  18  99 100 100
   39956    1018   18733   12293    3917     240  137389     809     100 | 0 0 0 0 0 6 0 | 100 100 100  67 100  18 100
   40241    2215   18602   10942    2109     283   58915     795      80 | 0 0 4 0 0 0 0 | 100 100  42 100 100  67 100
   38594    2881   20287   10238    1685     304  117876    1392      59 | 5 0 0 0 0 3 0 |  34 100  91 100 100  33 100
   36848    2547   22955    9650    2828     329  117441     868      15 | 0 0 2 4 3 0 0 |  83 100  73  50  64  82 100
   35018    2521   25118    9343    2163     339  118372    1028      56 | 2 0 0 0 2 3 0 |  65 100 100  99  46  48 100
   34803    1012   28271    7914    8994     419  215399     784      95 | 0 6 0 0 0 0 0 | 100  18 100 100  95  97 100
   34355    1018   29822    6805    5796     466   37861     911     100 | 0 1 0 0 0 0 0 | 100  16 100 100 100 100 100
   33718    1023   31537    5722    7323     489  243304    1736      49 | 4 0 0 4 0 0 2 |  50  30 100  50 100 100  78
   31168    2813   32682    5337    1774     501  138609    1112      20 | 0 0 3 0 3 4 0 |  99  79  64  99  64  50 100
   28724    1469   35857    5950    4312     578  130364     610      95 | 0 2 0 0 2 0 0 | 100  61 100 100  46  99 100
   24110    1029   41716    5145    7598     600  316426    1516      95 | 3 1 2 0 0 0 3 |  66  59  80 100  95 100  66
   19396    3000   44231    5373    2530     748  249027    1754      58 | 0 0 0 3 3 4 0 | 100 100 100  66  61  50 100
   14787    1202   50549    5462    6611     847  273530    1784      76 | 3 2 2 0 0 0 1 |  64  78  80 100 100  99  90
   10126    3000   52986    5888    2792     918  175779    1150      98 | 0 0 2 4 3 0 0 | 100 100  62  50  64 100 100
    5568    2072   58558    5802    5592    1022  307407    1384      67 | 4 3 0 0 2 0 0 |  50  66 100  99  46 100 100
    1044    3000   60081    7875    2153    1144  182509    1644      76 | 0 0 4 4 0 0 0 |  64 100  48  48  95 100 100
     196    2633   61359    7812    1563    1109  329067    1164      99 | 1 3 0 0 0 0 3 |  62  66  62  97 100 100  66
left_fore  1295 1295 1220 1295 1295 1295 1295 1295 1295 1295 1295 1295
right_fore 1244 1295 1205 1295 1295 1295 1295 1283 1293 1295 1295 1295
left_hind  1300 1295 1300 1235 1300 1295 1243 1295 1300 1295 1300 1265
right_hind 1294 1220 1300 1109 1271 1295 1150 1295 1300 1295 1292 1265
