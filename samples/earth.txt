# A rough sketch of the Earth, drawn by hand to try the program. It's good to a degree or two.
# Each line is a latitude and a longitude. A blank line ends a coastline.

# Africa
35.8 -5.8
35.1 -2
36.5 1.5
36.9 5
37.3 9.8
36.9 11
35.3 11.1
33.9 10.1
32.9 13.2
32.3 15.2
31.2 16
30.3 19
31 20.1
32.2 20.1
32.9 22
31.6 25.2
30.9 29
31.6 31
31.2 32.3
29.9 32.5
27 34
24 35.6
21 37.2
18.7 37.5
15.5 39.6
12.5 43.2
11.5 43
10.4 44.5
11.2 48
11.9 51.2
10.4 51.1
5 48.3
2 45.3
-1.7 41.5
-4.7 39.2
-7 39.4
-10.5 40.5
-15 40.7
-17.5 37.5
-19.8 34.8
-24 35.5
-25.7 32.7
-28.5 32.4
-33 27.9
-34 25.6
-34.1 22
-34.8 20
-34 18.4
-31.7 18.2
-27 15.2
-22.5 14.4
-18 11.8
-15 12.2
-11.5 13.8
-6 12.2
-1 8.8
3 9.9
4.5 8.6
4.3 6
6.3 4.4
5.9 1
4.7 -2
5.2 -4.5
4.4 -7.6
7.3 -12.4
9.5 -13.6
12.2 -16.6
14.7 -17.4
18 -16
21 -17
26 -14.5
28 -12.8
30 -9.7
32.5 -9.2
34 -6.9
35.8 -5.8

# Europe and Asia
31.2 32.3
31.3 34.3
34.6 36
36.8 36
36.1 32.7
36.8 30.7
36.2 29.7
37 27.4
40 26.2
41.2 29
41.1 31.3
42 35
40.9 38.4
41.6 41.6
43 40.9
45.1 36.7
44.4 33.9
45.4 32.6
46.1 33.4
46.6 31
43.5 28.4
41.5 28.4
40.6 26
40.6 22.7
37.8 24
36.5 22.8
38.3 21.2
40.3 19.4
41.8 19.5
43.5 16
45.7 13.4
45.3 12.3
44 12.6
42 15
40.1 18.4
40.4 16.9
39 17.1
38 15.8
40 15.5
41.8 12.2
44.4 8.9
43.1 6.3
43.4 3.6
41.9 3.2
41 0.9
39.4 -0.3
38.7 0.2
36.7 -2.1
36.7 -4.4
36 -5.6
37.2 -7
37 -8.9
38.7 -9.5
41 -8.7
43 -9.2
43.7 -7.8
43.4 -1.8
46 -1.2
48.4 -4.7
48.7 -1.6
49.7 -1.8
49.4 0
50.9 1.7
53 4.8
53.9 8.8
57 8.3
57.7 10.6
54 10.9
54 14.2
54.8 18.3
54.5 19.6
55.3 21.2
57.6 21.8
57 24
59.2 23.5
60 30
59.9 23
60.7 21.4
63 21.3
65 25.4
65.8 22.5
62.3 17.5
60.6 17.3
59.8 19
56.1 15.9
55.4 13
59.5 10.5
58 7.2
59 5.5
62 5
64.5 10.5
68 14.5
70 19.5
71.1 26
69.3 34
67.5 41
66.2 39.5
66.6 33.5
63.9 37
66.3 44
68.5 43.5
67 47
68.8 54
69.8 61
68.5 68
71 66.8
73 70
72.3 78
73.6 81
76 94
77.7 104
76 113.5
74 110
73 120
73.5 127
71 131
72.8 141
70.9 158
69.5 162
70 171
69 180
66 190.2
64.3 187
65.5 180.5
64.5 177.5
62.5 179.2
60 170.3
59.8 164
56 163
53 160
51 156.7
56.5 155.8
62.3 164.5
61.5 157
59.2 155
59.2 143
54.7 135.3
53.2 141.3
48.5 140.2
43.4 135
43 131.5
39.5 127.5
37 129.4
35.1 129
34.4 126.4
37.3 126.7
38 124.8
39.7 124.7
38.8 121.2
40.9 121.6
39 117.7
37.3 119.2
37.4 122.6
35 119.2
31.7 121.9
28.3 121.6
24.5 118.3
22.4 114.2
21 110.3
21.6 108.3
19 105.7
15.5 108.8
11.7 109.2
8.6 104.9
10.4 104.6
13.5 100.8
13.3 100
9.5 99.2
5.5 103.2
1.3 104.2
3 101.3
8 98.3
13 98.5
17 97.2
15.8 94.5
18.5 94.2
22.6 91.5
21.5 87
19.5 85.3
15.8 80.4
10.3 79.8
8.1 77.5
12 75.2
16 73.4
21.3 72.6
20.8 70.5
23.8 68
25.4 66.5
25.1 61.5
25.7 57.4
27.1 56.5
26.6 54
28 51.4
30.2 50
30 48
26.5 50.2
24.1 51.8
24.2 54
26.3 56.3
24 57
22.4 59.8
19 57.7
17 54.5
15.6 52.2
12.7 43.6
17 42.5
21 39.2
24 38
28 34.8
27.8 34.2
29.9 32.5
31.2 32.3

# The Americas
8.7 -77.4
9.6 -79.5
8.8 -81.3
11 -83.8
15 -83.2
15.9 -85
15.8 -88.7
21.4 -86.9
21 -90.3
18.7 -91.3
18.2 -94.5
19.3 -96.3
22.5 -97.8
27.5 -97.4
29.7 -94
29.1 -89.4
30.4 -88.5
29.9 -83.8
27.8 -82.8
25.2 -80.9
26.7 -80
30.8 -81.5
35.2 -75.5
37.5 -76
40.5 -74
41.7 -70
43 -70.7
45.2 -66
43.5 -65.7
46 -59.9
46.2 -64.2
49 -64.4
47.5 -70
50.2 -66.4
50.2 -60
52.2 -55.7
55 -58.5
60.3 -64.6
58.2 -68
61 -69.7
62.4 -77.8
58.7 -78.5
56.3 -76.6
54.6 -79.6
51.3 -79.5
53 -82.2
55.1 -82.4
57 -92
59 -94.7
62 -93
64.5 -87.5
67 -81.4
69.6 -82
67.5 -87.5
71.9 -94.5
68 -96
67.8 -114
69.5 -122
70.3 -128
68.9 -136
70.2 -145
71.3 -156.6
68.8 -166.2
66.3 -161.5
65.6 -168
64.4 -161
61.5 -166
58.7 -162
58.7 -157.3
54.7 -164.5
58 -154.6
61 -150.5
59.3 -151.6
60.8 -147
59.5 -139.7
54.5 -130.3
50.5 -127.5
48.3 -124.7
46 -124
40.4 -124.4
34.5 -120.6
33 -117.3
28 -114.2
27.7 -115
22.9 -109.9
24.3 -110.2
31.6 -114.8
28 -111
22 -105.6
19.8 -105.4
17 -100.5
15.7 -96.5
16.2 -94.5
13.2 -88
9.8 -85.6
7.3 -80.6
8.9 -79.3
6.7 -77.4
3.8 -77.2
0.8 -80
-2.3 -80.9
-3 -79.9
-4.7 -81.3
-7.5 -79.5
-14.5 -76
-18.3 -70.3
-24 -70.5
-32.5 -71.5
-37.3 -73.6
-43 -74.2
-47 -75.3
-52.5 -74.7
-55.6 -68
-54.7 -65.2
-51.5 -69.1
-47.5 -65.7
-46 -67.6
-42.5 -63.7
-40.8 -65
-41 -62.6
-39 -62
-38 -57.6
-34.3 -58.4
-34.9 -54.9
-28.5 -48.8
-25.5 -48.4
-23.3 -44.6
-22.6 -41.8
-18 -39.3
-13 -38.7
-8.5 -34.9
-5.2 -35.4
-2.8 -40
-2.4 -44.3
-0.3 -49
4.3 -51.4
5.9 -55
6.5 -57.8
10.6 -62.3
10.5 -68
12.3 -71.6
11 -74.8
8.7 -77.4

# Greenland
59.8 -43.9
61 -48.6
64 -51.6
67 -53.8
69.3 -51
71.5 -55.5
75.5 -58.5
76.2 -69
78.2 -72.8
80 -65.5
82 -59
83.6 -34
82.5 -22
81.4 -12
79 -19.5
75 -19.5
70.3 -22
68.3 -30
65.5 -39.5
59.8 -43.9

# Baffin Island
73.7 -86
73.6 -78
70.3 -68
66.7 -61.3
65 -63.8
66.2 -68
63 -64.5
61.9 -66.2
64.3 -74
64.4 -78
65.5 -74
67.3 -72.5
69.9 -78.5
70.2 -88.5
72.2 -90
73.7 -86

# Ellesmere Island
76.4 -89
76.3 -79
79.5 -74
82.4 -61.5
83.1 -73
81.7 -91
79 -85.5
76.4 -89

# Victoria Island
73.2 -115
73 -105.5
70 -101
68.8 -103
68.6 -113
70 -117
71.7 -119
73.2 -115

# Newfoundland
51.6 -55.6
49.7 -56.5
49.3 -53.6
46.7 -53
47.6 -56
47.7 -59.3
51.6 -55.6

# Cuba
21.9 -84.9
23.1 -82.3
22.8 -79.8
20.2 -74.2
19.9 -77.7
20.7 -77.3
22.4 -81.8
21.9 -84.9

# Hispaniola
19.9 -73
19.7 -70
18.5 -68.4
17.7 -71.4
18.4 -74.4
18.6 -72.4
19.9 -73

# Iceland
65.5 -24.4
66.4 -22.7
65.7 -20.5
66.5 -16.2
65 -13.6
63.4 -18.7
63.9 -22.7
65.5 -24.4

# Great Britain
50.1 -5.6
50.7 -1.5
51.1 1.4
52.8 1.7
53 0.3
56 -2.8
57.6 -1.8
57.6 -4
58.6 -3.1
58.6 -5
56.7 -6
54.8 -4.9
54.8 -3.4
53.4 -3
53.2 -4.6
52.4 -4.1
51.9 -5.2
51.4 -3.2
50.1 -5.6

# Ireland
55.3 -7.3
54.5 -5.5
52.2 -6.4
51.5 -9.8
53.1 -9.2
54.2 -10
55.3 -7.3

# Sicily
38.2 15.6
36.7 15.1
37.8 12.5
38.2 15.6

# Sardinia
41.2 9.3
39.2 9.6
39 8.5
40.8 8.2
41.2 9.3

# Svalbard
79.7 11
80.2 26.5
78.5 21
76.6 16.5
79.7 11

# Novaya Zemlya
76.8 68.5
75.5 58
71.8 51.5
70.6 57.3
72.5 55.5
75 61
76.8 68.5

# The Caspian Sea
47 51.2
46.7 53
45.3 53
44.5 50.4
41.7 52.7
40 52.9
37 54
36.7 51.8
37.8 49
40.3 50
44.5 46.8
47 51.2

# Madagascar
-12 49.3
-15.5 50.4
-25 47.1
-25.6 45.2
-22 43.2
-19.8 44.4
-16.3 44.4
-15 47.2
-12 49.3

# Sri Lanka
9.8 80.1
7.5 81.8
6 80.7
7.5 79.8
9.8 80.1

# Sakhalin
54.3 142.7
49 144.3
49 143
46 143.3
46 142
52 141.7
54.3 142.7

# Hokkaido
45.5 141.8
43.3 145.6
42 143.2
42.6 141.3
41.5 140.1
43.3 140.4
43.4 141.4
45.5 141.8

# Honshu and Kyushu
41.4 141.2
39.5 142
38.2 141
35.3 140.5
34.6 137.2
33.5 135.8
34.6 135
33.9 132
31.1 130.8
33.2 129.6
35.5 133
35.6 136
37.4 137
37 138
38.7 139.7
41.4 141.2

# Taiwan
25.2 121.7
22 120.8
23.5 120.1
25.2 121.7

# Luzon
18.5 120.8
18.3 122.3
14.5 121.7
12.7 124
14 120.6
16.2 119.8
18.5 120.8

# Mindanao
9.7 125.5
7.2 126.6
5.7 125.3
7.7 123.6
7 122
8.6 123.2
9.7 125.5

# Borneo
7 116.9
5.3 119.2
3.5 117.4
1 118.9
0.3 117.6
-4 116
-2.9 110.3
0 109.1
2 109.5
1.7 111
3.1 113
7 116.9

# Sumatra
5.6 95.3
5.2 97.5
0.3 103.6
-3 106
-5.8 105.7
-4 102.2
1.7 98.7
5.6 95.3

# Java
-6 106
-6.8 110
-6.5 111
-7.8 114.4
-8.7 114.4
-7.7 108.3
-6.8 105.4
-6 106

# Sulawesi
1.6 125.1
0.4 124
0.2 120.2
-1.3 120.8
-0.7 123.3
-1.9 121.5
-4.5 122.8
-2.7 120.5
-5.6 120.3
-5.5 119.4
-2.8 118.8
1.2 120.6
1.6 125.1

# New Guinea
-0.9 131.1
-0.8 134
-3.3 135.2
-1.5 138
-3.9 144.5
-6.2 147.8
-7.3 147.2
-10.5 150.7
-7.7 144.3
-9.3 142.7
-8.3 137.8
-5.4 138
-3.9 133
-0.9 131.1

# Australia
-10.7 142.5
-14.3 143.9
-15 145.3
-19 146.4
-22.5 150.7
-25.5 153
-28.7 153.6
-33.9 151.3
-37.5 150
-39 146.4
-38 140.6
-35.6 138.2
-33 137.8
-34.8 135.7
-31.5 131.2
-32.3 126
-33.9 123.6
-35.1 117.9
-34.3 115.1
-31.7 115.7
-26 113.4
-21.9 114.1
-19.7 121
-16.5 123
-13.9 126.6
-15 129.5
-12.1 131.2
-12.2 136.9
-14.9 135.5
-17.6 140.7
-10.7 142.5

# Tasmania
-40.8 144.7
-40.9 148.2
-43.2 147.9
-43.5 146
-40.8 144.7

# North Island
-34.5 172.7
-37.6 176
-37.7 178.5
-41.6 175.3
-40 175.1
-39.4 173.8
-37.5 174.7
-34.5 172.7

# South Island
-40.5 172.7
-41.7 174.3
-43.8 172.9
-46.6 169.4
-46 166.5
-43 170.5
-40.5 172.7

# Hawaii
19.6 -155.5

# Tahiti
-17.6 -149.4

# Fiji
-17.8 178

# The Galapagos
-0.7 -90.8

# Antarctica
-70 0
-70 20
-68.7 34
-69.5 38.5
-66 53
-67.7 69
-70 72
-66.5 87
-65.7 103
-66.7 120
-66.2 135
-68.5 152
-71.5 170.3
-75 163
-77.7 165
-78.3 180
-78 -160
-75.3 -140
-74 -120
-75 -104
-72 -101
-73.3 -80
-71 -74
-69 -68
-66 -65
-63.3 -57.2
-67.5 -64.5
-71 -61
-75 -61.5
-78 -45
-77.5 -34
-74 -20
-71.2 -11
-70 0

