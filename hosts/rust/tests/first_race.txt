Leg 1, City: Aoki
  from     0 m  sheltering
  from  5695 m  spent
  out of the wind for 44% of the leg
     km         time  reserve
    1.0     2:55.478    118 m  sheltering, behind Akagane
    2.0     5:50.242     92 m  sheltering, behind Akagane
    3.0     8:45.006     67 m  sheltering, behind Akagane
    4.0    11:39.770     42 m  sheltering, behind Akagane
    5.0    14:34.534     17 m  sheltering, behind Akagane
    6.0    17:35.999      0 m  spent
    7.0    20:52.753      0 m  spent
    8.0    24:26.832      0 m  spent
    9.0    27:41.625      0 m  spent
   10.0    30:58.359      0 m  spent
   11.0    34:15.093      0 m  spent
   12.0    37:31.828      0 m  spent
  place  road  team              leg        total
      1     1  Seiran      34:44.750    34:44.750
      2     2  Hokuto      34:45.624    34:45.624
      3     3  Tsurumi     34:45.801    34:45.801
      4     4  Akagane     34:58.392    34:58.392
      5     5  Midorino    35:36.440    35:36.440
      6     6  Shiokaze    36:38.908    36:38.908
      7     7  Kitaura     37:31.828    37:31.828
      8     8  Yamabiko    37:38.262    37:38.262

Leg 2, Seafront: Endo
  from     0 m  own pace
  from 14022 m  sheltering
  from 14102 m  kicking
  out of the wind for 0% of the leg
     km         time  reserve
    1.0     3:00.767    280 m  own pace
    2.0     6:01.533    261 m  own pace
    3.0     9:02.308    242 m  own pace
    4.0    12:16.095    226 m  own pace
    5.0    15:29.856    206 m  own pace
    6.0    18:43.617    187 m  own pace
    7.0    21:57.377    168 m  own pace
    8.0    25:11.101    149 m  own pace
    9.0    28:24.824    129 m  own pace
   10.0    31:38.547    110 m  own pace
   11.0    34:52.271     90 m  own pace
   12.0    38:05.985     71 m  own pace
   13.0    41:08.011     52 m  own pace
   14.0    44:09.994     33 m  own pace
   14.5    45:37.320      0 m  kicking
  place  road  team              leg        total
      1     1  Hokuto      44:55.559  1:19:41.183
      2     2  Tsurumi     44:55.565  1:19:41.366
      3     3  Seiran      45:18.219  1:20:02.969
      4     4  Akagane     47:25.235  1:22:23.627
      5     5  Midorino    47:10.750  1:22:47.190
      6     6  Kitaura     45:37.320  1:23:09.148
      7     7  Shiokaze    46:30.599  1:23:09.507
      8     8  Yamabiko    50:09.653  1:27:47.915

Leg 3, Pass: Fujita
  Yamabiko is sent off at 1:24:41.183, 3:06.732 before the sash
  from     0 m  own pace
  from  1939 m  chasing
  from  3675 m  sheltering
  from  8137 m  own pace
  from  9104 m  kicking
  out of the wind for 51% of the leg
     km         time  reserve
    1.0     3:08.643    344 m  own pace
    2.0     6:17.056    307 m  chasing
    3.0     9:57.730    233 m  chasing
    4.0    13:40.361    177 m  sheltering, behind Midorino
    5.0    17:27.686    162 m  sheltering, behind Midorino
    6.0    21:15.010    146 m  sheltering, behind Midorino
    7.0    25:02.334    132 m  sheltering, behind Midorino
    8.0    28:49.659    117 m  sheltering, behind Midorino
    9.0    32:17.858     66 m  own pace
    9.5    33:48.059      0 m  kicking
  place  road  team              leg        total
      1     1  Hokuto      32:28.333  1:52:09.516
      2     2  Seiran      33:01.579  1:53:04.548
      3     3  Tsurumi     33:58.131  1:53:39.497
      4     4  Akagane     33:24.920  1:55:48.547
      5     5  Kitaura     33:48.059  1:56:57.207
      6     6  Midorino    34:13.679  1:57:00.869
      7     7  Shiokaze    35:16.972  1:58:26.479
      8     8  Yamabiko    34:43.389  2:02:31.304  spare sash

Leg 4, Descent: Hara
  Shiokaze is sent off at 1:57:09.516, 1:16.963 before the sash
  Yamabiko is sent off at 1:57:09.516, 2:15.056 before the sash
  from     0 m  own pace
  from  9603 m  kicking
  out of the wind for 0% of the leg
     km         time  reserve
    1.0     2:41.033    236 m  own pace
    2.0     5:22.064    213 m  own pace
    3.0     8:03.094    190 m  own pace
    4.0    10:44.125    167 m  own pace
    5.0    13:25.156    143 m  own pace
    6.0    16:06.186    120 m  own pace
    7.0    18:47.217     97 m  own pace
    8.0    21:35.480     74 m  own pace
    9.0    24:30.959     51 m  own pace
   10.0    27:22.123      0 m  kicking
  place  road  team              leg        total
      1     1  Hokuto      27:37.181  2:19:46.697
      2     2  Seiran      27:28.038  2:20:32.586
      3     3  Tsurumi     27:01.307  2:20:40.804
      4     4  Akagane     27:45.851  2:23:34.398
      5     5  Kitaura     27:22.123  2:24:19.330
      6     6  Midorino    28:12.715  2:25:13.584
      7     7  Shiokaze    28:41.367  2:27:07.846  spare sash
      8     8  Yamabiko    28:42.505  2:31:13.809  spare sash

Leg 5, Home: Ito
  Midorino is sent off at 2:25:00.000, 0:13.584 before the sash
  Shiokaze is sent off at 2:25:00.000, 0:50.883 before the sash
  Yamabiko is sent off at 2:25:00.000, 0:52.021 before the sash
  from     0 m  own pace
  from  4377 m  dropping back
  from  4736 m  own pace
  from 12804 m  kicking
  out of the wind for 0% of the leg
     km         time  reserve
    1.0     2:55.624    223 m  own pace
    2.0     5:51.230    206 m  own pace
    3.0     8:46.823    190 m  own pace
    4.0    11:42.415    173 m  own pace
    5.0    14:38.008    157 m  own pace
    6.0    17:33.604    140 m  own pace
    7.0    20:39.094    123 m  own pace
    8.0    23:44.589    107 m  own pace
    9.0    26:50.083     90 m  own pace
   10.0    29:55.565     74 m  own pace
   11.0    33:01.025     57 m  own pace
   12.0    36:06.485     40 m  own pace
   13.0    39:10.365     13 m  kicking
   13.2    39:45.843      0 m  kicking
  place  road  team              leg        total
      1     1  Hokuto      38:47.332  2:58:34.029
      2     2  Seiran      39:13.864  2:59:46.450
      3     3  Tsurumi     39:39.448  3:00:20.252
      4     4  Akagane     38:21.622  3:01:56.020
      5     6  Kitaura     39:45.843  3:04:05.173
      6     5  Shiokaze    37:42.607  3:04:50.453  spare sash
      7     7  Midorino    39:41.877  3:04:55.461  spare sash
      8     8  Yamabiko    39:42.723  3:10:56.532  spare sash

Official results
  place  team          City  Seafront      Pass   Descent      Home  team time
      1  Hokuto       34:46     44:56     32:28     27:37     38:48    2:58:35
      2  Seiran       34:45     45:18     33:02     27:28     39:14    2:59:47
      3  Tsurumi      34:46     44:56     33:58     27:01     39:40    3:00:21
      4  Akagane      34:59     47:25     33:25     27:46     38:22    3:01:57
      5  Kitaura      37:32     45:38     33:48     27:22     39:46    3:04:06
      6  Shiokaze     36:39     46:31     35:17     28:41     37:43    3:04:51
      7  Midorino     35:37     47:11     34:13     28:13     39:42    3:04:56
      8  Yamabiko     37:39     50:09     34:44     28:42     39:43    3:10:57
