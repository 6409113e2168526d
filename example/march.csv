time,trough,tag
2026-03-01 06:06:00,creek,B3
2026-03-01 06:08:47,creek,B4
2026-03-01 06:09:56,creek,B2
2026-03-01 06:11:51,creek,B1
2026-03-01 07:01:08,north,A7
2026-03-01 07:01:32,north,A6
2026-03-01 07:01:45,north,A2
2026-03-01 07:02:38,north,A5
2026-03-01 07:05:10,north,A1
2026-03-01 07:06:45,north,A3
2026-03-01 07:08:10,north,A4
2026-03-01 07:11:48,west,D2
2026-03-01 07:12:18,west,D1
2026-03-01 07:14:17,west,D3
2026-03-01 08:13:26,east,C7
2026-03-01 08:14:48,east,C4
2026-03-01 08:15:56,east,C3
2026-03-01 08:16:39,east,C6
2026-03-01 08:17:26,east,C8
2026-03-01 08:17:28,east,C5
2026-03-01 08:17:43,east,C2
2026-03-01 08:19:08,east,C1
2026-03-02 06:04:19,east,C4
2026-03-02 06:05:55,east,C7
2026-03-02 06:05:58,east,C1
2026-03-02 06:06:19,east,C2
2026-03-02 06:08:03,east,C5
2026-03-02 06:08:13,east,C6
2026-03-02 06:08:21,east,C8
2026-03-02 06:09:40,east,C3
2026-03-02 07:04:31,creek,B3
2026-03-02 07:07:46,creek,B2
2026-03-02 07:08:07,creek,B4
2026-03-02 07:11:04,creek,B1
2026-03-02 07:15:28,north,A2
2026-03-02 07:17:02,north,A7
2026-03-02 07:18:14,north,A6
2026-03-02 07:19:45,north,A3
2026-03-02 07:20:21,north,A1
2026-03-02 07:20:37,north,A4
2026-03-02 07:22:38,north,A5
2026-03-02 07:57:45,west,D1
2026-03-02 07:58:58,west,D2
2026-03-02 08:00:12,west,D3
2026-03-03 06:26:03,west,D1
2026-03-03 06:28:54,west,D2
2026-03-03 06:29:44,west,D3
2026-03-03 06:54:08,east,C3
2026-03-03 06:54:23,east,C7
2026-03-03 06:55:42,east,C2
2026-03-03 06:56:28,east,C6
2026-03-03 06:56:31,east,C8
2026-03-03 06:57:04,east,C4
2026-03-03 06:58:26,east,C5
2026-03-03 06:58:31,east,C1
2026-03-03 07:06:44,north,A1
2026-03-03 07:06:47,north,A3
2026-03-03 07:07:23,north,A2
2026-03-03 07:10:47,north,A5
2026-03-03 07:13:53,north,A4
2026-03-03 07:14:02,north,A7
2026-03-03 07:14:51,north,A6
2026-03-03 07:28:08,creek,B3
2026-03-03 07:29:28,creek,B1
2026-03-03 07:30:20,creek,B2
2026-03-03 07:34:02,creek,B4
2026-03-04 06:06:43,creek,B1
2026-03-04 06:07:24,creek,B3
2026-03-04 06:10:52,creek,B4
2026-03-04 06:12:05,creek,B2
2026-03-04 06:51:19,west,D3
2026-03-04 06:53:59,west,D2
2026-03-04 06:56:34,west,D1
2026-03-04 07:23:18,east,C1
2026-03-04 07:24:19,east,C7
2026-03-04 07:25:36,east,C5
2026-03-04 07:27:55,east,C3
2026-03-04 07:28:00,east,C8
2026-03-04 07:28:29,east,C4
2026-03-04 07:28:30,east,C2
2026-03-04 07:30:00,east,C6
2026-03-04 08:31:05,north,A2
2026-03-04 08:32:01,north,A4
2026-03-04 08:33:03,north,A1
2026-03-04 08:33:57,north,A6
2026-03-04 08:34:39,north,A3
2026-03-04 08:36:50,north,A7
2026-03-05 06:43:41,west,D2
2026-03-05 06:44:39,creek,B4
2026-03-05 06:45:33,west,D1
2026-03-05 06:47:15,west,C1
2026-03-05 06:47:57,creek,B3
2026-03-05 06:49:11,creek,B2
2026-03-05 06:49:13,creek,B1
2026-03-05 06:51:22,west,D3
2026-03-05 07:04:09,north,A4
2026-03-05 07:04:45,north,A6
2026-03-05 07:06:42,north,A2
2026-03-05 07:09:39,north,A3
2026-03-05 07:10:12,north,A5
2026-03-05 07:10:30,north,A1
2026-03-05 07:11:45,north,A7
2026-03-05 07:52:56,east,C8
2026-03-05 07:53:00,east,C6
2026-03-05 07:53:03,east,C7
2026-03-05 07:53:56,east,C5
2026-03-05 07:55:32,east,C2
2026-03-05 07:55:32,east,C4
2026-03-05 07:59:14,east,C3
2026-03-06 06:13:08,west,D3
2026-03-06 06:13:19,west,D2
2026-03-06 06:13:20,west,D1
2026-03-06 06:56:32,east,C8
2026-03-06 06:59:12,east,C7
2026-03-06 06:59:40,east,C5
2026-03-06 07:00:14,east,C3
2026-03-06 07:01:37,creek,B4
2026-03-06 07:03:11,east,C1
2026-03-06 07:03:18,east,C4
2026-03-06 07:03:34,east,C2
2026-03-06 07:04:30,east,C6
2026-03-06 07:08:00,creek,B2
2026-03-06 07:08:29,creek,B1
2026-03-06 07:09:23,creek,B3
2026-03-06 07:22:36,north,A1
2026-03-06 07:24:05,north,A2
2026-03-06 07:25:25,north,A5
2026-03-06 07:25:26,north,A7
2026-03-06 07:26:59,north,A3
2026-03-06 07:28:59,north,A4
2026-03-06 07:30:09,north,A6
2026-03-07 00:00:00,creek,
2026-03-07 07:23:40,west,D2
2026-03-07 07:24:34,west,D3
2026-03-07 07:27:10,west,D1
2026-03-07 08:07:35,east,C2
2026-03-07 08:08:49,east,C5
2026-03-07 08:09:35,east,C4
2026-03-07 08:11:03,east,C7
2026-03-07 08:11:44,east,C6
2026-03-07 08:12:36,east,C1
2026-03-07 08:13:20,east,C3
2026-03-07 08:14:02,east,C8
2026-03-07 08:14:41,north,B4
2026-03-07 08:14:52,north,A7
2026-03-07 08:15:59,north,B2
2026-03-07 08:16:25,north,A5
2026-03-07 08:17:33,north,A1
2026-03-07 08:17:57,north,A2
2026-03-07 08:18:27,north,A4
2026-03-07 08:19:22,north,B1
2026-03-07 08:19:32,north,A6
2026-03-07 08:20:52,north,B3
2026-03-07 08:21:07,north,A3
2026-03-08 00:00:00,creek,
2026-03-08 07:06:58,west,D1
2026-03-08 07:11:30,west,D3
2026-03-08 07:11:45,west,D2
2026-03-08 07:26:45,north,A6
2026-03-08 07:27:01,north,B3
2026-03-08 07:27:16,north,A3
2026-03-08 07:28:10,north,B1
2026-03-08 07:28:51,north,B4
2026-03-08 07:29:15,north,A5
2026-03-08 07:30:35,north,B2
2026-03-08 07:30:46,north,A4
2026-03-08 07:32:41,north,A1
2026-03-08 07:32:44,north,A7
2026-03-08 07:34:28,north,A2
2026-03-08 07:58:03,east,C5
2026-03-08 07:58:13,east,C8
2026-03-08 08:00:40,east,C7
2026-03-08 08:01:36,east,C6
2026-03-08 08:01:43,east,C4
2026-03-08 08:04:39,east,C3
2026-03-08 08:04:53,east,C2
2026-03-08 08:06:03,east,C1
2026-03-09 00:00:00,creek,
2026-03-09 06:20:27,west,D1
2026-03-09 06:25:30,west,D3
2026-03-09 06:26:44,west,D2
2026-03-09 06:56:27,north,B1
2026-03-09 06:56:35,north,B3
2026-03-09 06:56:54,north,A1
2026-03-09 06:57:20,north,B2
2026-03-09 06:57:55,north,B4
2026-03-09 06:58:45,north,A3
2026-03-09 06:59:26,north,A2
2026-03-09 07:01:38,north,A4
2026-03-09 07:03:30,north,A7
2026-03-09 07:04:02,north,A5
2026-03-09 07:04:59,north,A6
2026-03-09 08:05:42,east,C3
2026-03-09 08:06:21,east,C5
2026-03-09 08:07:22,east,C2
2026-03-09 08:09:23,east,C1
2026-03-09 08:11:11,east,C4
2026-03-09 08:13:10,dam,C6
2026-03-09 08:18:04,dam,C7
2026-03-09 08:18:55,dam,C8
2026-03-10 00:00:00,creek,
2026-03-10 06:43:32,west,D2
2026-03-10 06:44:00,west,D1
2026-03-10 06:46:34,west,D3
2026-03-10 06:53:19,north,A7
2026-03-10 06:53:37,north,A6
2026-03-10 06:53:57,north,B1
2026-03-10 06:55:59,north,A3
2026-03-10 06:57:18,north,A1
2026-03-10 06:58:14,north,B2
2026-03-10 06:58:37,north,A2
2026-03-10 06:58:49,north,A5
2026-03-10 06:59:24,north,B4
2026-03-10 07:00:18,north,A4
2026-03-10 07:00:44,north,B3
2026-03-10 07:47:08,east,C2
2026-03-10 07:49:20,east,C3
2026-03-10 07:50:01,dam,C6
2026-03-10 07:50:51,dam,C7
2026-03-10 07:51:09,east,C4
2026-03-10 07:53:34,east,C1
2026-03-10 07:54:10,east,C5
2026-03-10 07:54:20,dam,C8
2026-03-11 00:00:00,creek,
2026-03-11 06:18:12,west,D3
2026-03-11 06:18:20,west,D1
2026-03-11 06:20:58,west,D2
2026-03-11 07:31:01,dam,C8
2026-03-11 07:34:04,dam,C7
2026-03-11 07:34:54,dam,C6
2026-03-11 08:06:04,north,A3
2026-03-11 08:06:05,north,A5
2026-03-11 08:07:53,north,B1
2026-03-11 08:08:03,north,A7
2026-03-11 08:08:52,north,A4
2026-03-11 08:10:24,north,A2
2026-03-11 08:11:19,north,A6
2026-03-11 08:11:46,north,A1
2026-03-11 08:14:15,north,B4
2026-03-11 08:14:18,north,B3
2026-03-11 08:15:17,east,C1
2026-03-11 08:18:11,east,C3
2026-03-11 08:19:00,east,C5
2026-03-11 08:21:01,east,C4
2026-03-11 08:22:53,east,C2
2026-03-12 00:00:00,creek,
2026-03-12 06:22:03,dam,C7
2026-03-12 06:24:37,dam,C8
2026-03-12 06:25:52,dam,C6
2026-03-12 06:46:35,east,C5
2026-03-12 06:48:22,east,C3
2026-03-12 06:49:52,east,C1
2026-03-12 06:50:58,east,C4
2026-03-12 06:51:20,east,C2
2026-03-12 07:37:58,west,D2
2026-03-12 07:40:07,west,D3
2026-03-12 07:40:34,west,D1
2026-03-12 08:10:24,north,B3
2026-03-12 08:11:16,north,B1
2026-03-12 08:11:24,north,A4
2026-03-12 08:11:27,north,B4
2026-03-12 08:13:17,north,A5
2026-03-12 08:14:48,north,A7
2026-03-12 08:15:10,north,A6
2026-03-12 08:15:41,north,A3
2026-03-12 08:16:23,north,B2
2026-03-12 08:16:31,north,A1
2026-03-12 08:16:32,north,A2
2026-03-13 00:00:00,creek,
2026-03-13 06:05:20,north,A1
2026-03-13 06:06:18,north,B3
2026-03-13 06:06:30,north,A4
2026-03-13 06:06:40,north,A6
2026-03-13 06:06:59,north,B4
2026-03-13 06:07:42,north,A7
2026-03-13 06:08:06,north,B1
2026-03-13 06:11:07,north,A5
2026-03-13 06:13:27,north,B2
2026-03-13 06:13:56,north,A2
2026-03-13 06:47:47,east,C2
2026-03-13 06:48:03,east,C5
2026-03-13 06:49:10,east,C3
2026-03-13 06:50:55,east,C4
2026-03-13 06:52:10,east,C1
2026-03-13 08:08:46,dam,C6
2026-03-13 08:10:17,dam,C7
2026-03-13 08:11:16,dam,C8
2026-03-14 00:00:00,creek,
2026-03-14 06:09:39,dam,C6
2026-03-14 06:15:43,dam,C8
2026-03-14 06:58:13,north,B4
2026-03-14 07:02:50,north,B1
2026-03-14 07:03:20,north,A7
2026-03-14 07:03:34,north,A1
2026-03-14 07:04:49,north,A4
2026-03-14 07:04:50,north,A6
2026-03-14 07:05:01,north,B3
2026-03-14 07:05:28,north,B2
2026-03-14 07:05:42,north,A2
2026-03-14 07:06:38,north,A5
2026-03-14 07:07:08,east,C1
2026-03-14 07:10:13,east,C3
2026-03-14 07:10:37,east,C5
2026-03-14 07:10:53,east,C4
2026-03-14 07:11:49,east,C2
2026-03-15 00:00:00,creek,
2026-03-15 06:18:07,north,B3
2026-03-15 06:18:33,north,A5
2026-03-15 06:19:32,north,B4
2026-03-15 06:20:47,north,B1
2026-03-15 06:21:24,north,A6
2026-03-15 06:22:19,north,A4
2026-03-15 06:22:55,north,A2
2026-03-15 06:24:49,north,A1
2026-03-15 06:25:08,north,B2
2026-03-15 06:25:15,north,A7
2026-03-15 07:01:48,east,C4
2026-03-15 07:02:10,east,C1
2026-03-15 07:03:15,east,C3
2026-03-15 07:03:47,east,C5
2026-03-15 07:06:06,east,C2
2026-03-15 07:41:18,dam,C7
2026-03-15 07:45:28,dam,C6
2026-03-15 07:49:56,dam,C8
2026-03-16 00:00:00,creek,
2026-03-16 06:02:39,dam,C6
2026-03-16 06:07:01,dam,C8
2026-03-16 06:08:34,dam,C7
2026-03-16 06:45:23,east,C4
2026-03-16 06:46:13,east,C3
2026-03-16 06:46:32,east,C1
2026-03-16 06:50:13,east,C5
2026-03-16 06:51:04,east,C2
2026-03-16 07:02:32,north,A5
2026-03-16 07:03:02,north,B3
2026-03-16 07:03:23,north,A7
2026-03-16 07:03:39,north,A2
2026-03-16 07:04:04,north,B1
2026-03-16 07:04:41,north,A1
2026-03-16 07:05:30,north,A4
2026-03-16 07:06:37,north,B2
2026-03-16 07:06:55,north,B4
2026-03-16 07:07:24,north,A6
