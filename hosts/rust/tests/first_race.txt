Leg 1, City: Aoki
  from     0 m  sheltering
  from  5695 m  spent
  out of the wind for 44% of the leg
     km         time  reserve
    1.0     2:55.478    118 m  sheltering, behind Akagane
    2.0     5:50.242     92 m  sheltering, behind Akagane
    3.0     8:45.006     67 m  sheltering, behind Akagane
    4.0    11:39.770     42 m  sheltering, behind Akagane
    5.0    14:34.534     17 m  sheltering, behind Akagane
    6.0    17:35.999      0 m  spent
    7.0    20:52.753      0 m  spent
    8.0    24:26.832      0 m  spent
    9.0    27:41.625      0 m  spent
   10.0    30:58.359      0 m  spent
   11.0    34:15.093      0 m  spent
   12.0    37:31.828      0 m  spent
  place  road  team              leg        total
      1     1  Seiran      34:45.495    34:45.495
      2     2  Hokuto      34:46.296    34:46.296
      3     3  Tsurumi     34:46.354    34:46.354
      4     4  Akagane     34:53.316    34:53.316
      5     5  Midorino    35:41.005    35:41.005
      6     6  Shiokaze    36:38.908    36:38.908
      7     7  Kitaura     37:31.828    37:31.828
      8     8  Yamabiko    37:38.262    37:38.262

Leg 2, Seafront: Endo
  from     0 m  own pace
  from 14017 m  sheltering
  from 14101 m  kicking
  out of the wind for 0% of the leg
     km         time  reserve
    1.0     3:00.767    280 m  own pace
    2.0     6:01.533    261 m  own pace
    3.0     9:02.308    242 m  own pace
    4.0    12:16.095    226 m  own pace
    5.0    15:29.856    206 m  own pace
    6.0    18:43.617    187 m  own pace
    7.0    21:57.377    168 m  own pace
    8.0    25:11.101    149 m  own pace
    9.0    28:24.824    129 m  own pace
   10.0    31:38.547    110 m  own pace
   11.0    34:52.271     90 m  own pace
   12.0    38:05.985     71 m  own pace
   13.0    41:08.011     52 m  own pace
   14.0    44:09.994     33 m  own pace
   14.5    45:37.401      0 m  kicking
  place  road  team              leg        total
      1     1  Hokuto      44:55.783  1:19:42.079
      2     2  Tsurumi     44:55.955  1:19:42.309
      3     3  Seiran      45:15.932  1:20:01.427
      4     4  Akagane     47:25.235  1:22:18.551
      5     5  Midorino    47:10.754  1:22:51.759
      6     6  Kitaura     45:37.401  1:23:09.229
      7     7  Shiokaze    46:30.636  1:23:09.544
      8     8  Yamabiko    50:09.653  1:27:47.915

Leg 3, Pass: Fujita
  Yamabiko is sent off at 1:24:42.079, 3:05.836 before the sash
  from     0 m  own pace
  from  1960 m  chasing
  from  1965 m  own pace
  from  2002 m  chasing
  from  3035 m  sheltering
  from  6304 m  own pace
  from  9034 m  sheltering
  from  9105 m  kicking
  out of the wind for 39% of the leg
     km         time  reserve
    1.0     3:08.643    344 m  own pace
    2.0     6:17.305    308 m  own pace
    3.0     9:57.973    234 m  chasing
    4.0    13:44.852    216 m  sheltering, behind Midorino
    5.0    17:32.176    201 m  sheltering, behind Midorino
    6.0    21:19.501    186 m  sheltering, behind Midorino
    7.0    25:05.919    157 m  own pace
    8.0    28:51.870    115 m  own pace
    9.0    32:21.046     66 m  own pace
    9.5    33:51.390      0 m  kicking
  place  road  team              leg        total
      1     1  Hokuto      32:28.330  1:52:10.409
      2     2  Seiran      33:01.556  1:53:02.983
      3     3  Tsurumi     33:58.126  1:53:40.435
      4     4  Akagane     33:24.920  1:55:43.471
      5     5  Kitaura     33:51.390  1:57:00.619
      6     6  Midorino    34:09.694  1:57:01.453
      7     7  Shiokaze    35:16.950  1:58:26.494
      8     8  Yamabiko    34:43.391  2:02:31.306  spare sash

Leg 4, Descent: Hara
  Shiokaze is sent off at 1:57:10.409, 1:16.085 before the sash
  Yamabiko is sent off at 1:57:10.409, 2:15.061 before the sash
  from     0 m  own pace
  from  9600 m  kicking
  out of the wind for 0% of the leg
     km         time  reserve
    1.0     2:41.032    236 m  own pace
    2.0     5:22.063    213 m  own pace
    3.0     8:03.093    190 m  own pace
    4.0    10:44.124    167 m  own pace
    5.0    13:25.155    144 m  own pace
    6.0    16:06.185    120 m  own pace
    7.0    18:47.216     97 m  own pace
    8.0    21:35.479     74 m  own pace
    9.0    24:30.958     51 m  own pace
   10.0    27:22.118      0 m  kicking
  place  road  team              leg        total
      1     1  Hokuto      27:37.183  2:19:47.592
      2     2  Seiran      27:28.016  2:20:30.999
      3     3  Tsurumi     27:01.310  2:20:41.745
      4     4  Akagane     27:45.848  2:23:29.319
      5     5  Kitaura     27:22.118  2:24:22.737
      6     6  Midorino    28:12.701  2:25:14.154
      7     7  Shiokaze    28:41.727  2:27:08.221  spare sash
      8     8  Yamabiko    28:42.595  2:31:13.901  spare sash

Leg 5, Home: Ito
  Midorino is sent off at 2:25:00.000, 0:14.154 before the sash
  Shiokaze is sent off at 2:25:00.000, 0:52.136 before the sash
  Yamabiko is sent off at 2:25:00.000, 0:53.004 before the sash
  from     0 m  own pace
  from  4010 m  dropping back
  from  4369 m  own pace
  from 12802 m  kicking
  out of the wind for 0% of the leg
     km         time  reserve
    1.0     2:55.624    223 m  own pace
    2.0     5:51.230    206 m  own pace
    3.0     8:46.823    190 m  own pace
    4.0    11:42.415    173 m  own pace
    5.0    14:38.008    157 m  own pace
    6.0    17:33.613    140 m  own pace
    7.0    20:39.095    123 m  own pace
    8.0    23:44.589    107 m  own pace
    9.0    26:50.084     90 m  own pace
   10.0    29:55.569     74 m  own pace
   11.0    33:01.029     57 m  own pace
   12.0    36:06.489     40 m  own pace
   13.0    39:10.358     13 m  kicking
   13.2    39:45.848      0 m  kicking
  place  road  team              leg        total
      1     1  Hokuto      38:47.334  2:58:34.926
      2     2  Seiran      39:13.862  2:59:44.861
      3     3  Tsurumi     39:39.445  3:00:21.190
      4     4  Akagane     38:21.625  3:01:50.944
      5     6  Kitaura     39:45.848  3:04:08.585
      6     5  Shiokaze    37:42.612  3:04:50.833  spare sash
      7     7  Midorino    39:42.488  3:04:56.642  spare sash
      8     8  Yamabiko    39:42.881  3:10:56.782  spare sash

Official results
  place  team          City  Seafront      Pass   Descent      Home  team time
      1  Hokuto       34:47     44:56     32:28     27:37     38:47    2:58:35
      2  Seiran       34:46     45:16     33:01     27:28     39:14    2:59:45
      3  Tsurumi      34:47     44:56     33:58     27:01     39:40    3:00:22
      4  Akagane      34:54     47:25     33:25     27:46     38:21    3:01:51
      5  Kitaura      37:32     45:38     33:51     27:22     39:46    3:04:09
      6  Shiokaze     36:39     46:31     35:17     28:42     37:42    3:04:51
      7  Midorino     35:42     47:10     34:10     28:13     39:42    3:04:57
      8  Yamabiko     37:39     50:09     34:44     28:42     39:43    3:10:57
