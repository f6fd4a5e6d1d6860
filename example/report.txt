Edit list
Words  Take            From        To  Text
1-4    mon-1       0:00.250  0:01.920  The tide was out.
5-10   mon-2       0:00.250  0:02.600  Mara walked to the old pier.
11-16  mon-1       0:04.390  0:06.660  Nobody had seen the boat since
17-19  (rerecord)         -         -  Sunday. She waited.

Scores (lower is better)
                 Old   New
Score           3231  3067
Splices            3     2
Changes of day     2     0
Misread words      0     0
Missing words      3     3

To rerecord
Words 11-19 (line 2): Nobody had seen the boat since Sunday. She waited.
  missing: "Sunday. She waited."
