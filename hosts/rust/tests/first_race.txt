Leg 1, City: Aoki
  from     0 m  sheltering
  from  5695 m  spent
  out of the wind for 44% of the leg
     km       time  reserve
    1.0     2:55.5    118 m  sheltering, behind Akagane
    2.0     5:50.3     92 m  sheltering, behind Akagane
    3.0     8:45.1     67 m  sheltering, behind Akagane
    4.0    11:39.8     42 m  sheltering, behind Akagane
    5.0    14:34.6     17 m  sheltering, behind Akagane
    6.0    17:36.0      0 m  spent
    7.0    20:52.8      0 m  spent
    8.0    24:26.9      0 m  spent
    9.0    27:41.7      0 m  spent
   10.0    30:58.4      0 m  spent
   11.0    34:15.1      0 m  spent
   12.0    37:31.9      0 m  spent
  place  road  team            leg      total
      1     1  Seiran      34:52.1    34:52.1
      2     2  Hokuto      34:52.8    34:52.8
      3     3  Tsurumi     34:53.0    34:53.0
      4     4  Akagane     34:53.6    34:53.6
      5     5  Midorino    35:36.8    35:36.8
      6     6  Shiokaze    36:39.0    36:39.0
      7     7  Kitaura     37:31.9    37:31.9
      8     8  Yamabiko    37:38.3    37:38.3

Leg 2, Seafront: Endo
  from     0 m  own pace
  from 14105 m  kicking
  out of the wind for 0% of the leg
     km       time  reserve
    1.0     3:00.8    280 m  own pace
    2.0     6:01.6    261 m  own pace
    3.0     9:02.4    242 m  own pace
    4.0    12:16.1    226 m  own pace
    5.0    15:29.9    206 m  own pace
    6.0    18:43.7    187 m  own pace
    7.0    21:57.4    168 m  own pace
    8.0    25:11.2    149 m  own pace
    9.0    28:24.9    129 m  own pace
   10.0    31:38.6    110 m  own pace
   11.0    34:52.3     90 m  own pace
   12.0    38:06.0     71 m  own pace
   13.0    41:08.1     52 m  own pace
   14.0    44:10.0     33 m  own pace
   14.5    45:37.5      0 m  kicking
  place  road  team            leg      total
      1     1  Hokuto      45:08.4  1:20:01.1
      2     2  Tsurumi     45:08.3  1:20:01.3
      3     3  Akagane     45:09.7  1:20:03.3
      4     4  Seiran      45:13.1  1:20:05.1
      5     5  Midorino    47:10.8  1:22:47.6
      6     6  Kitaura     45:37.5  1:23:09.4
      7     7  Shiokaze    46:48.2  1:23:27.1
      8     8  Yamabiko    50:09.7  1:27:48.0

Leg 3, Pass: Fujita
  Yamabiko is sent off at 1:25:01.1, 2:46.9 before the sash
  from     0 m  own pace
  from  1938 m  chasing
  from  1943 m  own pace
  from  2001 m  chasing
  from  3682 m  sheltering
  from  7708 m  own pace
  from  9103 m  kicking
  out of the wind for 48% of the leg
     km       time  reserve
    1.0     3:08.7    344 m  own pace
    2.0     6:17.4    308 m  own pace
    3.0     9:58.0    234 m  chasing
    4.0    13:40.6    178 m  sheltering, behind Midorino
    5.0    17:27.9    163 m  sheltering, behind Midorino
    6.0    21:15.2    148 m  sheltering, behind Midorino
    7.0    25:02.6    133 m  sheltering, behind Midorino
    8.0    28:49.5    115 m  own pace
    9.0    32:19.7     72 m  own pace
    9.5    33:50.2      7 m  kicking
  place  road  team            leg      total
      1     1  Hokuto      32:28.4  1:52:29.5
      2     2  Seiran      32:35.1  1:52:40.2
      3     3  Akagane     33:22.5  1:53:25.8
      4     4  Tsurumi     33:24.8  1:53:26.0
      5     5  Kitaura     33:50.2  1:56:59.5
      6     6  Midorino    34:13.7  1:57:01.2
      7     7  Shiokaze    35:17.1  1:58:44.2
      8     8  Yamabiko    34:43.4  2:02:31.4  spare sash

Leg 4, Descent: Hara
  Shiokaze is sent off at 1:57:29.5, 1:14.7 before the sash
  Yamabiko is sent off at 1:57:29.5, 2:15.1 before the sash
  from     0 m  own pace
  from  9601 m  kicking
  out of the wind for 0% of the leg
     km       time  reserve
    1.0     2:41.1    236 m  own pace
    2.0     5:22.1    213 m  own pace
    3.0     8:03.1    190 m  own pace
    4.0    10:44.2    167 m  own pace
    5.0    13:25.2    144 m  own pace
    6.0    16:06.2    120 m  own pace
    7.0    18:47.3     97 m  own pace
    8.0    21:35.5     74 m  own pace
    9.0    24:31.0     51 m  own pace
   10.0    27:22.2      0 m  kicking
  place  road  team            leg      total
      1     1  Seiran      27:14.8  2:19:55.0
      2     2  Hokuto      27:25.7  2:19:55.2
      3     3  Tsurumi     27:01.3  2:20:27.2
      4     4  Akagane     27:01.6  2:20:27.3
      5     5  Kitaura     27:22.2  2:24:21.6
      6     6  Midorino    28:12.8  2:25:13.9
      7     7  Shiokaze    28:44.3  2:27:28.4  spare sash
      8     8  Yamabiko    28:45.1  2:31:16.4  spare sash

Leg 5, Home: Ito
  Midorino is sent off at 2:25:00.0, 0:13.9 before the sash
  Shiokaze is sent off at 2:25:00.0, 1:13.7 before the sash
  Yamabiko is sent off at 2:25:00.0, 1:14.5 before the sash
  from     0 m  own pace
  from  4130 m  dropping back
  from  4489 m  own pace
  from 12802 m  kicking
  out of the wind for 0% of the leg
     km       time  reserve
    1.0     2:55.7    223 m  own pace
    2.0     5:51.3    206 m  own pace
    3.0     8:46.9    190 m  own pace
    4.0    11:42.5    173 m  own pace
    5.0    14:38.1    157 m  own pace
    6.0    17:33.7    140 m  own pace
    7.0    20:39.1    123 m  own pace
    8.0    23:44.6    107 m  own pace
    9.0    26:50.1     90 m  own pace
   10.0    29:55.6     74 m  own pace
   11.0    33:01.1     57 m  own pace
   12.0    36:06.5     40 m  own pace
   13.0    39:10.4     13 m  kicking
   13.2    39:45.9      0 m  kicking
  place  road  team            leg      total
      1     1  Hokuto      38:39.5  2:58:34.6
      2     2  Seiran      38:40.2  2:58:35.2
      3     3  Akagane     38:21.7  2:58:48.9
      4     4  Tsurumi     39:39.4  3:00:06.6
      5     6  Kitaura     39:45.9  3:04:07.5
      6     7  Midorino    39:44.8  3:04:58.6  spare sash
      7     5  Shiokaze    37:42.7  3:05:11.0  spare sash
      8     8  Yamabiko    39:45.3  3:11:01.6  spare sash

