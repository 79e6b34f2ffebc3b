step,source backlog,source state,arrived,parse: queue,parse: in service,parse: state,finished
1,900,pauses,100,100,0,running,0
2,1900,resumes,100,0,100,running,0
3,2800,pauses,200,100,0,running,100
4,3800,resumes,200,0,100,running,100
5,4700,pauses,300,100,0,running,200
6,5700,resumes,300,0,100,running,200
7,6600,pauses,400,100,0,running,300
8,7600,resumes,400,0,100,running,300
9,8500,pauses,500,100,0,running,400
10,9500,resumes,500,0,100,running,400
11,10400,pauses,600,100,0,running,500
12,11400,resumes,600,0,100,running,500
13,12300,pauses,700,100,0,running,600
14,13300,resumes,700,0,100,running,600
15,14200,pauses,800,100,0,running,700
16,15200,resumes,800,0,100,running,700
17,16100,pauses,900,100,0,running,800
18,17100,resumes,900,0,100,running,800
19,18000,pauses,1000,100,0,running,900
20,19000,resumes,1000,0,100,running,900
21,19900,pauses,1100,100,0,running,1000
22,20900,resumes,1100,0,100,running,1000
23,21800,pauses,1200,100,0,running,1100
24,22800,resumes,1200,0,100,running,1100
25,23700,pauses,1300,100,0,running,1200
26,24700,resumes,1300,0,100,running,1200
27,25600,pauses,1400,100,0,running,1300
28,26600,resumes,1400,0,100,running,1300
29,27500,pauses,1500,100,0,running,1400
30,28500,resumes,1500,0,100,running,1400
31,29400,pauses,1600,100,0,running,1500
32,30400,resumes,1600,0,100,running,1500
33,31300,pauses,1700,100,0,running,1600
34,32300,resumes,1700,0,100,running,1600
35,33200,pauses,1800,100,0,running,1700
36,34200,resumes,1800,0,100,running,1700
37,35100,pauses,1900,100,0,running,1800
38,36100,resumes,1900,0,100,running,1800
39,37000,pauses,2000,100,0,running,1900
40,38000,resumes,2000,0,100,running,1900
41,38900,pauses,2100,100,0,running,2000
42,39900,resumes,2100,0,100,running,2000
43,40800,pauses,2200,100,0,running,2100
44,41800,resumes,2200,0,100,running,2100
45,42700,pauses,2300,100,0,running,2200
46,43700,resumes,2300,0,100,running,2200
47,44600,pauses,2400,100,0,running,2300
48,45600,resumes,2400,0,100,running,2300
49,46500,pauses,2500,100,0,running,2400
50,47500,resumes,2500,0,100,running,2400
51,48400,pauses,2600,100,0,running,2500
52,49400,resumes,2600,0,100,running,2500
53,50300,pauses,2700,100,0,running,2600
54,51300,resumes,2700,0,100,running,2600
55,52200,pauses,2800,100,0,running,2700
56,53200,resumes,2800,0,100,running,2700
57,54100,pauses,2900,100,0,running,2800
58,55100,resumes,2900,0,100,running,2800
59,56000,pauses,3000,100,0,running,2900
60,57000,resumes,3000,0,100,running,2900
61,57900,pauses,3100,100,0,running,3000
62,58900,resumes,3100,0,100,running,3000
63,59800,pauses,3200,100,0,running,3100
64,60800,resumes,3200,0,100,running,3100
65,61700,pauses,3300,100,0,running,3200
66,62700,resumes,3300,0,100,running,3200
67,63600,pauses,3400,100,0,running,3300
68,64600,resumes,3400,0,100,running,3300
69,65500,pauses,3500,100,0,running,3400
70,66500,resumes,3500,0,100,running,3400
71,67400,pauses,3600,100,0,running,3500
72,68400,resumes,3600,0,100,running,3500
73,69300,pauses,3700,100,0,running,3600
74,70300,resumes,3700,0,100,running,3600
75,71200,pauses,3800,100,0,running,3700
76,72200,resumes,3800,0,100,running,3700
77,73100,pauses,3900,100,0,running,3800
78,74100,resumes,3900,0,100,running,3800
79,75000,pauses,4000,100,0,running,3900
80,76000,resumes,4000,0,100,running,3900
81,76900,pauses,4100,100,0,running,4000
82,77900,resumes,4100,0,100,running,4000
83,78800,pauses,4200,100,0,running,4100
84,79800,resumes,4200,0,100,running,4100
85,80700,pauses,4300,100,0,running,4200
86,81700,resumes,4300,0,100,running,4200
87,82600,pauses,4400,100,0,running,4300
88,83600,resumes,4400,0,100,running,4300
89,84500,pauses,4500,100,0,running,4400
90,85500,resumes,4500,0,100,running,4400
91,86400,pauses,4600,100,0,running,4500
92,87400,resumes,4600,0,100,running,4500
93,88300,pauses,4700,100,0,running,4600
94,89300,resumes,4700,0,100,running,4600
95,90200,pauses,4800,100,0,running,4700
96,91200,resumes,4800,0,100,running,4700
97,92100,pauses,4900,100,0,running,4800
98,93100,resumes,4900,0,100,running,4800
99,94000,pauses,5000,100,0,running,4900
100,95000,resumes,5000,0,100,running,4900
