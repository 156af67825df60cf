time,latitude,longitude,flow_kg_s
2026-08-01T10:00:00Z,52.0000000,1.0000582,0
2026-08-01T10:00:01Z,52.0000180,1.0000582,0
2026-08-01T10:00:02Z,52.0000359,1.0000582,0
2026-08-01T10:00:03Z,52.0000539,1.0000582,0
2026-08-01T10:00:04Z,52.0000719,1.0000582,0
2026-08-01T10:00:05Z,52.0000899,1.0000582,0
2026-08-01T10:00:06Z,52.0001078,1.0000582,0
2026-08-01T10:00:07Z,52.0001258,1.0000582,0
2026-08-01T10:00:08Z,52.0001438,1.0000582,0
2026-08-01T10:00:09Z,52.0001618,1.0000582,0
2026-08-01T10:00:10Z,52.0001797,1.0000582,0
2026-08-01T10:00:11Z,52.0001977,1.0000582,0
2026-08-01T10:00:12Z,52.0002157,1.0000582,0
2026-08-01T10:00:13Z,52.0002337,1.0000582,16
2026-08-01T10:00:14Z,52.0002516,1.0000582,16
2026-08-01T10:00:15Z,52.0002696,1.0000582,16
2026-08-01T10:00:16Z,52.0002876,1.0000582,16
2026-08-01T10:00:17Z,52.0003056,1.0000582,16
2026-08-01T10:00:18Z,52.0003235,1.0000582,16
2026-08-01T10:00:19Z,52.0003415,1.0000582,16
2026-08-01T10:00:20Z,52.0003595,1.0000582,16
2026-08-01T10:00:21Z,52.0003775,1.0000582,16
2026-08-01T10:00:22Z,52.0003954,1.0000582,16
2026-08-01T10:00:23Z,52.0004134,1.0000582,16
2026-08-01T10:00:24Z,52.0004314,1.0000582,16
2026-08-01T10:00:25Z,52.0004494,1.0000582,16
2026-08-01T10:00:26Z,52.0004673,1.0000582,16
2026-08-01T10:00:27Z,52.0004853,1.0000582,16
2026-08-01T10:00:28Z,52.0005033,1.0000582,16
2026-08-01T10:00:29Z,52.0005213,1.0000582,16
2026-08-01T10:00:30Z,52.0005392,1.0000582,16
2026-08-01T10:00:31Z,52.0005572,1.0000582,16
2026-08-01T10:00:32Z,52.0005752,1.0000582,16
2026-08-01T10:00:33Z,52.0005932,1.0000582,16
2026-08-01T10:00:34Z,52.0006111,1.0000582,16
2026-08-01T10:00:35Z,52.0006291,1.0000582,16
2026-08-01T10:00:36Z,52.0006471,1.0000582,16
2026-08-01T10:00:37Z,52.0006651,1.0000582,16
2026-08-01T10:00:38Z,52.0006830,1.0000582,16
2026-08-01T10:00:39Z,52.0007010,1.0000582,16
2026-08-01T10:00:40Z,52.0007190,1.0000582,16
2026-08-01T10:00:41Z,52.0007370,1.0000582,16
2026-08-01T10:00:42Z,52.0007549,1.0000582,16
2026-08-01T10:00:43Z,52.0007729,1.0000582,16
2026-08-01T10:00:44Z,52.0007909,1.0000582,16
2026-08-01T10:00:45Z,52.0008089,1.0000582,16
2026-08-01T10:00:46Z,52.0008268,1.0000582,16
2026-08-01T10:00:47Z,52.0008448,1.0000582,16
2026-08-01T10:00:48Z,52.0008628,1.0000582,16
2026-08-01T10:00:49Z,52.0008808,1.0000582,16
2026-08-01T10:00:50Z,52.0008987,1.0000582,16
2026-08-01T10:00:51Z,52.0009167,1.0000660,16
2026-08-01T10:00:52Z,52.0009299,1.0000874,16
2026-08-01T10:00:53Z,52.0009347,1.0001165,16
2026-08-01T10:00:54Z,52.0009299,1.0001456,16
2026-08-01T10:00:55Z,52.0009167,1.0001669,16
2026-08-01T10:00:56Z,52.0008987,1.0001747,16
2026-08-01T10:00:57Z,52.0008808,1.0001747,16
2026-08-01T10:00:58Z,52.0008628,1.0001747,16
2026-08-01T10:00:59Z,52.0008448,1.0001747,16
2026-08-01T10:01:00Z,52.0008268,1.0001747,16
2026-08-01T10:01:01Z,52.0008089,1.0001747,16
2026-08-01T10:01:02Z,52.0007909,1.0001747,16
2026-08-01T10:01:03Z,52.0007729,1.0001747,2
2026-08-01T10:01:04Z,52.0007549,1.0001747,2
2026-08-01T10:01:05Z,52.0007370,1.0001747,2
2026-08-01T10:01:06Z,52.0007190,1.0001747,2
2026-08-01T10:01:07Z,52.0007010,1.0001747,2
2026-08-01T10:01:08Z,52.0006830,1.0001747,2
2026-08-01T10:01:09Z,52.0006651,1.0001747,12
2026-08-01T10:01:10Z,52.0006471,1.0001747,12
2026-08-01T10:01:11Z,52.0006291,1.0001747,12
2026-08-01T10:01:12Z,52.0006111,1.0001747,12
2026-08-01T10:01:13Z,52.0005932,1.0001747,12
2026-08-01T10:01:14Z,52.0005752,1.0001747,12
2026-08-01T10:01:15Z,52.0005572,1.0001747,12
2026-08-01T10:01:16Z,52.0005392,1.0001747,12
2026-08-01T10:01:17Z,52.0005213,1.0001747,12
2026-08-01T10:01:18Z,52.0005033,1.0001747,12
2026-08-01T10:01:19Z,52.0004853,1.0001747,12
2026-08-01T10:01:20Z,52.0004673,1.0001747,12
2026-08-01T10:01:21Z,52.0004494,1.0001747,12
2026-08-01T10:01:22Z,52.0004314,1.0001747,12
2026-08-01T10:01:23Z,52.0004134,1.0001747,12
2026-08-01T10:01:24Z,52.0003954,1.0001747,12
2026-08-01T10:01:25Z,52.0003775,1.0001747,12
2026-08-01T10:01:26Z,52.0003595,1.0001747,12
2026-08-01T10:01:27Z,52.0003415,1.0001747,12
2026-08-01T10:01:28Z,52.0003235,1.0001747,12
2026-08-01T10:01:29Z,52.0003056,1.0001747,12
2026-08-01T10:01:30Z,52.0002876,1.0001747,12
2026-08-01T10:01:31Z,52.0002696,1.0001747,12
2026-08-01T10:01:32Z,52.0002516,1.0001747,12
2026-08-01T10:01:33Z,52.0002337,1.0001747,12
2026-08-01T10:01:34Z,52.0002157,1.0001747,12
2026-08-01T10:01:35Z,52.0001977,1.0001747,12
2026-08-01T10:01:36Z,52.0001797,1.0001747,12
2026-08-01T10:01:37Z,52.0001618,1.0001747,12
2026-08-01T10:01:38Z,52.0001438,1.0001747,12
2026-08-01T10:01:39Z,52.0001258,1.0001747,12
2026-08-01T10:01:40Z,52.0001078,1.0001747,12
2026-08-01T10:01:41Z,52.0000899,1.0001747,12
2026-08-01T10:01:42Z,52.0000719,1.0001747,12
2026-08-01T10:01:43Z,52.0000539,1.0001747,12
2026-08-01T10:01:44Z,52.0000359,1.0001747,12
2026-08-01T10:01:45Z,52.0000180,1.0001747,12
2026-08-01T10:01:46Z,52.0000000,1.0001747,12
2026-08-01T10:01:47Z,51.9999820,1.0001747,12
2026-08-01T10:01:48Z,51.9999641,1.0001747,12
2026-08-01T10:01:49Z,51.9999461,1.0001747,12
2026-08-01T10:01:50Z,51.9999281,1.0001747,12
2026-08-01T10:01:51Z,51.9999101,1.0001747,12
2026-08-01T10:01:52Z,51.9998922,1.0001747,12
2026-08-01T10:01:53Z,51.9998742,1.0001747,12
2026-08-01T10:01:54Z,51.9998562,1.0001747,12
2026-08-01T10:01:55Z,51.9998382,1.0001747,12
2026-08-01T10:01:56Z,51.9998203,1.0001747,12
2026-08-01T10:01:57Z,51.9998023,1.0001747,12
2026-08-01T10:01:58Z,51.9997843,1.0001747,12
2026-08-01T10:01:59Z,51.9997663,1.0001747,0
2026-08-01T10:02:00Z,51.9997484,1.0001747,0
2026-08-01T10:02:01Z,51.9997304,1.0001747,0
