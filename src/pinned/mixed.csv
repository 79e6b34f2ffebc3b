step,source backlog,source state,arrived,read: queue,read: in service,read: state,join: queue,join: in service,join: state,store: queue,store: in service,store: state,finished
1,0,running,0,0,0,running,0,0,running,0,0,running,0
2,0,running,0,0,0,running,0,0,running,0,0,running,0
3,0,running,4,4,0,running,0,0,running,0,0,running,0
4,0,pauses,9,6,3,running,0,0,running,0,0,running,0
5,0,paused,9,3,4,running,2,0,running,0,0,running,0
6,0,resumes,9,0,4,pauses,3,2,running,0,0,running,0
7,0,running,9,0,4,paused,2,2,running,1,0,running,0
8,0,running,10,1,4,resumes,0,3,running,1,1,running,0
9,0,running,12,2,2,pauses,3,1,running,2,2,running,0
10,0,running,12,2,2,resumes,1,2,running,2,2,running,1
11,0,running,12,0,2,running,2,2,running,2,2,running,2
12,0,running,12,0,0,running,2,3,running,2,2,running,3
13,0,running,12,0,0,running,1,2,pauses,3,2,running,4
14,0,running,12,0,0,running,1,2,paused,2,2,running,5
15,0,running,13,1,0,running,1,2,paused,2,1,running,6
16,0,running,13,0,1,running,1,2,paused,1,2,running,6
17,0,running,13,0,0,running,2,2,resumes,0,2,running,7
18,0,running,13,0,0,running,0,3,running,1,1,running,8
19,0,running,13,0,0,running,0,1,running,2,1,running,9
20,0,running,13,0,0,running,0,0,running,2,2,running,9
21,0,running,13,0,0,running,0,0,running,1,2,running,10
22,0,running,14,1,0,running,0,0,running,0,2,running,11
23,0,running,14,0,1,running,0,0,running,0,1,running,12
24,0,running,14,0,0,running,1,0,running,0,0,running,13
25,0,running,15,1,0,running,0,1,running,0,0,running,13
26,2,pauses,21,6,1,running,0,0,running,1,0,running,13
27,8,paused,21,3,3,running,1,0,running,0,1,running,13
28,9,resumes,21,0,4,running,2,1,running,0,1,running,13
29,4,pauses,27,6,1,pauses,3,2,running,1,0,running,14
30,4,paused,27,6,1,paused,2,2,running,1,1,running,14
31,4,paused,27,6,1,resumes,0,3,running,1,2,running,14
32,4,paused,27,3,3,running,1,1,running,2,2,running,15
33,4,resumes,27,0,4,running,2,1,running,2,2,running,16
34,0,running,31,4,1,pauses,3,2,running,2,2,running,17
35,0,running,31,4,1,paused,2,2,running,2,2,running,18
36,0,pauses,32,5,1,resumes,0,3,running,2,2,running,19
37,0,paused,32,2,3,running,1,1,pauses,4,1,running,20
38,0,resumes,32,0,3,pauses,3,1,paused,3,2,running,20
39,0,running,32,0,3,paused,3,1,paused,2,2,running,21
40,0,running,32,0,3,paused,3,1,paused,1,2,running,22
41,0,running,32,0,3,paused,3,1,resumes,0,2,running,23
42,0,running,32,0,3,resumes,1,2,running,1,1,running,24
43,0,running,34,2,0,pauses,3,2,running,1,1,running,25
44,0,running,35,3,0,resumes,1,3,running,1,2,running,25
45,0,running,35,0,3,running,0,2,running,2,2,running,26
46,0,running,35,0,1,running,2,1,running,2,2,running,27
47,0,running,35,0,0,running,1,2,running,2,2,running,28
48,0,running,35,0,0,running,0,2,running,2,2,running,29
49,0,pauses,40,5,0,running,0,1,running,2,2,running,30
50,4,paused,40,2,3,running,0,0,pauses,3,1,running,31
51,5,resumes,40,0,3,running,2,0,paused,2,2,running,31
52,0,pauses,45,5,2,pauses,3,0,paused,1,2,running,32
53,0,paused,45,5,2,paused,3,0,resumes,0,2,running,33
54,0,paused,45,5,2,resumes,1,2,running,0,1,running,34
55,0,paused,45,2,3,running,2,2,running,1,0,running,35
56,0,resumes,45,0,3,running,2,3,running,1,1,running,35
57,0,running,45,0,1,pauses,3,2,running,2,2,running,35
58,0,running,46,1,1,resumes,1,3,running,2,2,running,36
59,0,running,46,0,1,running,1,2,pauses,3,2,running,37
60,0,running,48,2,0,running,2,2,paused,2,2,running,38
61,0,running,48,0,2,running,2,2,paused,1,2,running,39
62,0,running,48,0,1,pauses,3,2,resumes,0,2,running,40
63,0,running,48,0,1,paused,2,2,running,1,1,running,41
64,0,running,48,0,1,resumes,0,3,running,1,2,running,41
65,0,running,49,1,0,running,1,1,running,2,2,running,42
66,0,running,49,0,1,running,0,1,running,2,2,running,43
67,0,running,49,0,0,running,1,0,running,2,2,running,44
68,0,running,49,0,0,running,0,1,running,1,2,running,45
69,0,running,49,0,0,running,0,0,running,1,2,running,46
70,0,running,49,0,0,running,0,0,running,0,2,running,47
