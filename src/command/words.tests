// What the command makes of marks, punctuation and spellings.
import server/scenarios
import /src/main { report, run_on }
import /src/samples { spoken }

test "right words between marks are used, and the marks are cut out" with scenarios {
  page = "The tide was out. No. Mara bought ripe apples, pears, plums, figs. She waited."
  listing = [
    spoken(
      "a",
      "The tide was out +300 [breath] +300 No +300 [breath] +300 Mara bought ripe "
        + "apples +300 [breath] +300 pears +300 [breath] +300 plums +300 [breath] +240 figs",
    ),
    spoken("b", "[breath] [click] +400 She waited +600 [breath]"),
  ]

  expect run_on(page, listing) == report("""
    Edit list
    Words  Take      From        To  Text
    1-4    a     0:00.300  0:01.610  The tide was out.
    5      a     0:02.110  0:02.610  No.
    6-9    a     0:03.110  0:04.270  Mara bought ripe apples,
    10     a     0:04.770  0:05.270  pears,
    11     a     0:05.770  0:06.270  plums,
    12     a     0:06.740  0:07.360  figs.
    13-14  b     0:01.220  0:02.140  She waited.

    Scores (lower is better)
                    Old  New
    Score            70   70
    Splices           6    6
    Changes of day    0    0
    Misread words     0    0
    Missing words     0    0

    To rerecord
    Nothing.

    """)
}

test "a mark is only a misreading where a word wasn't said" with scenarios {
  page = "The tide was far out. Mara walked to the old pier and looked down. No, no, no! She ran."
  listing = [
    spoken(
      "a",
      "The tide [cough] far out +600 Mara walked to the old pier and looked down +300 "
        + "[breath] +300 No no no +600 She ran",
    ),
  ]

  expect run_on(page, listing) == report("""
    Edit list
    Words  Take      From        To  Text
    1-14   a     0:00.300  0:04.390  The tide was far … pier and looked down.
    15-19  a     0:04.890  0:07.000  No, no, no! She ran.

    Scores (lower is better)
                    Old  New
    Score           210  210
    Splices           1    1
    Changes of day    0    0
    Misread words     1    1
    Missing words     0    0

    To rerecord
    Words 1-5 (line 1): The tide was far out.
      misread: "was" (take a has "[cough]" at 0:01.040)

    """)
}

test "silent punctuation is no word, and makes no word wrong" with scenarios {
  page = "<I will find you—> said the voice. The tide was out — Mara ran. « Wait, » she called."
  listing = [
    spoken(
      "a",
      "I will find you said the voice +600 The tide was out_— Mara ran +600 weight she called",
    ),
  ]

  expect run_on(page, listing, "fix a 0:04.620 = « Wait\n") == report("""
    Edit list
    Words  Take      From        To  Text
    1-16   a     0:00.300  0:05.560  <I will find you—> … ran. « Wait, » she called.

    Scores (lower is better)
                    Old  New
    Score             0    0
    Splices           0    0
    Changes of day    0    0
    Misread words     0    0
    Missing words     0    0

    To rerecord
    Nothing.

    """)
}

test "spellings are the same word only if they're read aloud alike" with scenarios {
  page = "Hale & Grey sold 3,500 boats that year. They said we'll row 3.5 miles at dawn. It's "
    + "a long way."
  listing = [
    spoken(
      "a",
      "Hale and Grey sold 3500 boats that year +600 They said well row 35 miles at dawn "
        + "+600 its a long way",
    ),
  ]

  expect run_on(page, listing) == report("""
    Edit list
    Words  Take      From        To  Text
    1-20   a     0:00.300  0:06.440  Hale & Grey sold … It's a long way.

    Scores (lower is better)
                    Old  New
    Score           400  400
    Splices           0    0
    Changes of day    0    0
    Misread words     2    2
    Missing words     0    0

    To rerecord
    Words 9-16 (line 1): They said we'll row 3.5 miles at dawn.
      misread: "we'll" (take a has "well" at 0:03.380)
      misread: "3.5" (take a has "35" at 0:03.820)

    """)
}
