07:00 new forecast
07:00 due home at 19:00
07:26 halt A1
07:36 drop off at A1
07:39 halt A2
07:49 drop off at A2
07:55 halt B1
08:05 drop off at B1
08:59 A2 asks for a part from the harbor
09:16 A1 needs 45 more minutes than planned
09:37 load parts
10:25 deliver parts to A2
11:00 new forecast
11:00 the drop-off at C4 is canceled
11:31 A1 is finished
11:31 A1 packs up for 11:51
11:35 A2 is finished
11:44 A2 packs up for 12:04
11:51 collect from A1
12:00 due home at 13:30
12:01 restart A1
12:04 collect from A2
12:14 restart A2
12:20 B1 packs up for 12:40
12:40 collect from B1
12:50 B1 is unfinished, but fit to run
12:50 restart B1
13:30 everyone is ashore
