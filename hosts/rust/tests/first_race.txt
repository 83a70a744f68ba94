Leg 1, City: Aoki
  from     0 m  sheltering
  from  5695 m  spent
  out of the wind for 44% of the leg
     km         time  reserve
    1.0     2:55.478    118 m  sheltering, behind Akagane
    2.0     5:50.242     92 m  sheltering, behind Akagane
    3.0     8:45.006     67 m  sheltering, behind Akagane
    4.0    11:39.770     42 m  sheltering, behind Akagane
    5.0    14:34.534     17 m  sheltering, behind Akagane
    6.0    17:35.999      0 m  spent
    7.0    20:52.753      0 m  spent
    8.0    24:26.832      0 m  spent
    9.0    27:41.625      0 m  spent
   10.0    30:58.359      0 m  spent
   11.0    34:15.093      0 m  spent
   12.0    37:31.828      0 m  spent
  place  road  team              leg        total
      1     1  Seiran      34:52.106    34:52.106
      2     2  Hokuto      34:52.698    34:52.698
      3     3  Tsurumi     34:52.822    34:52.822
      4     4  Akagane     34:53.632    34:53.632
      5     5  Midorino    35:36.534    35:36.534
      6     6  Shiokaze    36:38.908    36:38.908
      7     7  Kitaura     37:31.828    37:31.828
      8     8  Yamabiko    37:38.262    37:38.262

Leg 2, Seafront: Endo
  from     0 m  own pace
  from 14105 m  kicking
  out of the wind for 0% of the leg
     km         time  reserve
    1.0     3:00.767    280 m  own pace
    2.0     6:01.533    261 m  own pace
    3.0     9:02.308    242 m  own pace
    4.0    12:16.095    226 m  own pace
    5.0    15:29.856    206 m  own pace
    6.0    18:43.617    187 m  own pace
    7.0    21:57.377    168 m  own pace
    8.0    25:11.101    149 m  own pace
    9.0    28:24.824    129 m  own pace
   10.0    31:38.547    110 m  own pace
   11.0    34:52.271     90 m  own pace
   12.0    38:05.985     71 m  own pace
   13.0    41:08.011     52 m  own pace
   14.0    44:09.994     33 m  own pace
   14.5    45:37.484      0 m  kicking
  place  road  team              leg        total
      1     1  Hokuto      45:08.487  1:20:01.185
      2     2  Tsurumi     45:08.507  1:20:01.329
      3     3  Akagane     45:09.668  1:20:03.300
      4     4  Seiran      45:14.034  1:20:06.140
      5     5  Midorino    47:10.755  1:22:47.289
      6     6  Kitaura     45:37.484  1:23:09.312
      7     7  Shiokaze    46:48.172  1:23:27.080
      8     8  Yamabiko    50:09.653  1:27:47.915

Leg 3, Pass: Fujita
  Yamabiko is sent off at 1:25:01.185, 2:46.730 before the sash
  from     0 m  own pace
  from  1938 m  chasing
  from  1943 m  own pace
  from  2001 m  chasing
  from  3723 m  sheltering
  from  7846 m  own pace
  from  9103 m  kicking
  out of the wind for 49% of the leg
     km         time  reserve
    1.0     3:08.644    344 m  own pace
    2.0     6:17.305    308 m  own pace
    3.0     9:57.973    234 m  chasing
    4.0    13:40.293    175 m  sheltering, behind Midorino
    5.0    17:27.618    160 m  sheltering, behind Midorino
    6.0    21:14.942    145 m  sheltering, behind Midorino
    7.0    25:02.266    130 m  sheltering, behind Midorino
    8.0    28:49.401    114 m  own pace, behind Midorino
    9.0    32:19.508     73 m  own pace
    9.5    33:50.037      8 m  kicking
  place  road  team              leg        total
      1     1  Hokuto      32:28.333  1:52:29.518
      2     2  Seiran      32:40.130  1:52:46.270
      3     3  Akagane     33:22.484  1:53:25.784
      4     4  Tsurumi     33:24.669  1:53:25.998
      5     5  Kitaura     33:50.037  1:56:59.349
      6     6  Midorino    34:13.729  1:57:01.018
      7     7  Shiokaze    35:17.023  1:58:44.103
      8     8  Yamabiko    34:43.389  2:02:31.304  spare sash

Leg 4, Descent: Hara
  Shiokaze is sent off at 1:57:29.518, 1:14.585 before the sash
  Yamabiko is sent off at 1:57:29.518, 2:15.056 before the sash
  from     0 m  own pace
  from  9602 m  kicking
  out of the wind for 0% of the leg
     km         time  reserve
    1.0     2:41.033    236 m  own pace
    2.0     5:22.063    213 m  own pace
    3.0     8:03.094    190 m  own pace
    4.0    10:44.125    167 m  own pace
    5.0    13:25.155    143 m  own pace
    6.0    16:06.186    120 m  own pace
    7.0    18:47.216     97 m  own pace
    8.0    21:35.480     74 m  own pace
    9.0    24:30.958     51 m  own pace
   10.0    27:22.122      0 m  kicking
  place  road  team              leg        total
      1     1  Hokuto      27:37.181  2:20:06.699
      2     2  Seiran      27:28.038  2:20:14.308
      3     3  Tsurumi     27:01.252  2:20:27.250
      4     4  Akagane     27:01.529  2:20:27.313
      5     5  Kitaura     27:22.122  2:24:21.471
      6     6  Midorino    28:12.713  2:25:13.731
      7     7  Shiokaze    28:44.252  2:27:28.355  spare sash
      8     8  Yamabiko    28:45.011  2:31:16.315  spare sash

Leg 5, Home: Ito
  Midorino is sent off at 2:25:00.000, 0:13.731 before the sash
  Shiokaze is sent off at 2:25:00.000, 1:13.770 before the sash
  Yamabiko is sent off at 2:25:00.000, 1:14.529 before the sash
  from     0 m  own pace
  from  4148 m  dropping back
  from  4507 m  own pace
  from 12803 m  kicking
  out of the wind for 0% of the leg
     km         time  reserve
    1.0     2:55.624    223 m  own pace
    2.0     5:51.230    206 m  own pace
    3.0     8:46.823    190 m  own pace
    4.0    11:42.416    173 m  own pace
    5.0    14:38.008    157 m  own pace
    6.0    17:33.604    140 m  own pace
    7.0    20:39.095    123 m  own pace
    8.0    23:44.589    107 m  own pace
    9.0    26:50.083     90 m  own pace
   10.0    29:55.565     74 m  own pace
   11.0    33:01.025     57 m  own pace
   12.0    36:06.485     40 m  own pace
   13.0    39:10.361     13 m  kicking
   13.2    39:45.846      0 m  kicking
  place  road  team              leg        total
      1     1  Akagane     38:11.819  2:58:39.132
      2     2  Hokuto      38:32.813  2:58:39.512
      3     3  Seiran      39:13.794  2:59:28.102
      4     4  Tsurumi     39:39.363  3:00:06.613
      5     6  Kitaura     39:45.846  3:04:07.317
      6     7  Midorino    39:44.649  3:04:58.380  spare sash
      7     5  Shiokaze    37:42.607  3:05:10.962  spare sash
      8     8  Yamabiko    39:45.161  3:11:01.476  spare sash

Official results
  place  team          City  Seafront      Pass   Descent      Home  team time
      1  Akagane      34:54     45:10     33:22     27:02     38:12    2:58:40
      2  Hokuto       34:53     45:09     32:28     27:37     38:33    2:58:40
      3  Seiran       34:53     45:14     32:40     27:28     39:14    2:59:29
      4  Tsurumi      34:53     45:09     33:24     27:02     39:39    3:00:07
      5  Kitaura      37:32     45:38     33:50     27:22     39:46    3:04:08
      6  Midorino     35:37     47:11     34:14     28:12     39:45    3:04:59
      7  Shiokaze     36:39     46:49     35:17     28:44     37:42    3:05:11
      8  Yamabiko     37:39     50:09     34:44     28:45     39:45    3:11:02
